// Records of a registry's own that several test files use. Each can be either side of a delegation.
import addr { Addr }
import delegation { AddressRecord, Checked, Child, ChildRecord, Name, Parent, ParentRecord }
import ./helpers { child_like, name_of }

// This keeps its names as texts, and has no rule. Its conversions add `suffix` to each host.
pub data Texts { zone: Text = "example.com", ttl: Int = 3600, hosts: List<Text>, suffix: Text = "" }

pub Texts is ParentRecord {
  name_servers_field = "hosts"
  glue_field = "hosts"

  fn as_parent(self) -> Parent {
    name_servers = @hosts.map(host => name_of(host + @suffix))
    Parent { zone: name_of(@zone), ttl: @ttl, name_servers }
  }
}

pub Texts is ChildRecord {
  name_servers_field = "hosts"
  addresses_field = "hosts"

  fn as_child(self) -> Child { Child { ..child_like(@as_parent()), ttl: @ttl } }
}

// This keeps each host's addresses with it, so its glue doesn't line up with any list. N is Name or
// Text.
pub data Order<N: Checked + Shown + Copy> { zone: N, hosts: List<Host<N>> }
pub data Host<N: Checked + Shown + Copy> { name: N, ttl: Int = 3600, addresses: List<Addr> }

pub Order<N> is ParentRecord {
  name_servers_field = "hosts"
  glue_field = "hosts"

  fn as_parent(self) -> Parent {
    var parent = Parent { zone: name_of("{@zone}"), ttl: 3600, name_servers: [] }
    for host in @hosts {
      name = name_of("{host.name}")
      for address in host.addresses {
        parent.glue.push(AddressRecord { name, ttl: host.ttl, address })
      }

      parent.name_servers.push(name)
    }

    parent
  }
}

pub Order<N> is ChildRecord {
  name_servers_field = "hosts"
  addresses_field = "hosts"

  fn as_child(self) -> Child { child_like(@as_parent()) }
}
