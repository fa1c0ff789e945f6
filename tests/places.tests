// Where a problem is put in a registry's own records.
import addr
import delegation { AddressRecord, Checked, Child, ChildRecord, Name, Parent, ParentRecord, Rule }
import ./helpers { address_of, child_of, name_of, parent_of, record_of, report }
import ./own_records { Host, Order, Texts }

// A registry's own record, with other names for its fields and tighter rules.
data Registration { registrar: Text, domain: Name, dns: Hosting }
data Hosting { ttl: u32, hosts: List<Name>, glue: List<AddressRecord> }

Registration is Checked { registrar as [Rule.characters(min: 3, max: 16)] }

Hosting is Checked {
  ttl as [Rule.number(min: 300, max: 172_800)]
  hosts as [Rule.items(min: 2, max: 13)]
}

Registration is ParentRecord {
  zone_field = "domain"
  name_servers_field = "dns.hosts"
  glue_field = "dns.glue"

  fn as_parent(self) -> Parent {
    Parent { zone: @domain, ttl: @dns.ttl, name_servers: @dns.hosts, glue: @dns.glue }
  }
}

test "a registry's own parent record has its own rules and places" {
  glue = ["a.host.net=192.0.2.1"].map(record_of)
  dns = Hosting { ttl: 0xffff_ffff, hosts: [Name("ns.example.com")], glue }
  registration = Registration { registrar: "x", domain: Name("example.com"), dns }
  expect report(registration, child_of(["ns.example.com"])) == [
    "parent.registrar: has 1 character, but must have 3 to 16",
    "parent.dns.ttl: is 4294967295, but must be 300 to 172800",
    "parent.dns.hosts: has 1 item, but must have 2 to 13",
    "parent.dns.hosts[0]: ns.example.com is inside the zone, but has no glue",
    "parent.dns.glue[0]: the glue for a.host.net is extra, since that's outside the zone",
  ]
}

data Probe { apex: Name, serial: Int, ns: List<Name>, hosts: List<AddressRecord> }

Probe is Checked { serial as [Rule.number(min: 1)] }

Probe is ChildRecord {
  zone_field = "apex"
  name_servers_field = "ns"
  addresses_field = "hosts"

  fn as_child(self) -> Child {
    Child { zone: @apex, ttl: 0, name_servers: @ns, addresses: @hosts }
  }
}

test "a registry's own child record has its own rules and places" {
  parent = parent_of(["ns.example.com"], ["192.0.2.1"])
  hosts = ["ns.example.com=192.0.2.1", "ns.example.com=192.0.2.2"].map(record_of)
  probe = Probe {
    apex: Name("com"),
    serial: 0,
    ns: [Name("ns.example.com"), Name("a.host.net")],
    hosts,
  }

  expect delegation.check(parent, probe).map(problem => "{problem.place}")
    == ["child.serial", "child.apex", "child.ns[1]", "child.hosts[1]"]
}

test "if a converted list is longer than its field, its problems are at the whole field" {
  host = Host { name: Name("a.host.net"), addresses: [addr.Addr.v4(1), addr.Addr.v4(2)] }
  order = Order { zone: Name("example.com"), hosts: [host] }
  expect report(order, child_of([])) == [
    "parent.hosts[0]: the child doesn't list a.host.net as a name server",
    "parent.hosts: the glue for a.host.net is extra, since that's outside the zone",
    "parent.hosts: the glue for a.host.net is extra, since that's outside the zone",
  ]
}

// A child's record whose conversion leaves out blank names, and fills in an address if it has none.
data Survey { zone: Name, name_servers: List<Text>, addresses: List<AddressRecord>? }

Survey is ChildRecord {
  fn as_child(self) -> Child {
    Child {
      zone: @zone,
      ttl: 0,
      name_servers: @name_servers
        .filter(text => text != "")
        .map(text => Name.from_labels(text.split('.').map(label => copy label.bytes))),
      addresses: @addresses else [AddressRecord { name: @zone, ttl: 0, address: addr.Addr.v4(1) }],
    }
  }
}

test "if a converted list is shorter or its field is absent, its problems are at the whole field" {
  name_servers: List<Text> = ["", "a.host.net", "example.com"]
  survey = Survey { zone: Name("example.com"), name_servers, addresses: none }
  problems = delegation.check(parent_of(["example.com"], ["example.com=192.0.2.1"]), survey)
  expect problems.map(problem => "{problem.place}")
    == ["child.name_servers", "parent.glue[0]", "child.addresses"]
}

// Reads hosts such as "ns.example.com 192.0.2.1 192.0.2.2".
fn order_of(hosts: [Str]) -> Order<Name> {
  Order {
    zone: Name("example.com"),
    hosts: hosts.map(host => {
      (name, rest) = host.cut(' ')
      addresses = (rest else "").words().map(address_of)
      Host { name: Name(name), addresses }
    }),
  }
}

const both_servers = ["ns1.example.com", "ns.provider.net"]

test "a glue problem isn't put at another host" {
  child = child_of(both_servers, ["ns1.example.com=192.0.2.1"])
  order = each(
    order_of(["ns1.example.com 192.0.2.1 2001:db8::1", "ns.provider.net"]),
    order_of(["ns.provider.net", "ns1.example.com 2001:db8::1 192.0.2.1"]),
  )

  expect report(order, child)
    == ["parent.hosts: the child doesn't give ns1.example.com the address 2001:db8::1"]
}

test "a glue problem stays at a host that has its name" {
  order = order_of(["ns1.example.com 192.0.2.1 2001:db8::1", "ns.provider.net"])
  expect report(order, child_of(both_servers, ["ns1.example.com=2001:db8::1"]))
    == ["parent.hosts[0]: the child doesn't give ns1.example.com the address 192.0.2.1"]

  with_extra = order_of(["ns1.example.com 192.0.2.1", "ns.provider.net 192.0.2.2"])
  expect report(with_extra, child_of(both_servers, ["ns1.example.com=192.0.2.1"]))
    == ["parent.hosts[1]: the glue for ns.provider.net is extra, since that's outside the zone"]
}

test "a child's address isn't put at another host" {
  order = order_of(["ns1.example.com 192.0.2.1 2001:db8::1", "ns.provider.net"])
  expect report(parent_of(both_servers, ["ns1.example.com=192.0.2.1"]), order)
    == ["child.hosts: the glue for ns1.example.com lacks the address 2001:db8::1"]
}

data Reversed { zone: Name, name_servers: List<Name>, glue: List<AddressRecord> = [] }

Reversed is ParentRecord {
  fn as_parent(self) -> Parent {
    Parent { zone: @zone, ttl: 0, name_servers: @name_servers.reversed(), glue: @glue }
  }
}

test "a name server that the conversion moves is put at the whole field" {
  parent = Reversed {
    zone: Name("example.com"),
    name_servers: [Name("ns.b.net"), Name("ns.a.net")],
  }

  expect report(parent, child_of(["ns.b.net"]))
    == ["parent.name_servers: the child doesn't list ns.a.net as a name server"]
}

test "a text holds the name that it reads as" {
  parent = Texts { hosts: ["NS.A.NET.", "ns.b.net"] }
  expect report(parent, child_of(["ns.b.net"]))
    == ["parent.hosts[0]: the child doesn't list ns.a.net as a name server"]
}

// A domain may be registered without being delegated.
data Domain { zone: Name, dns: Hosting? }

Domain is ParentRecord {
  name_servers_field = "dns.hosts"
  glue_field = "dns.glue"

  fn as_parent(self) -> Parent {
    some(dns) = @dns else return Parent { zone: @zone, ttl: 0, name_servers: [] }
    Parent { zone: @zone, ttl: dns.ttl, name_servers: dns.hosts, glue: dns.glue }
  }
}

test "the named fields may be inside an optional" {
  zone = Name("example.com")
  glue = ["ns.provider.net=192.0.2.1"].map(record_of)
  dns = Hosting { ttl: 300, hosts: both_servers.map(name_of), glue }
  expect report(Domain { zone, dns }, child_of(both_servers)) == [
    "parent.dns.hosts[0]: ns1.example.com is inside the zone, but has no glue",
    "parent.dns.glue[0]: the glue for ns.provider.net is extra, since that's outside the zone",
  ]

  expect report(Domain { zone, dns: none }, child_of([]))
    == ["parent.dns.hosts: has no name server"]
}

type Pending = distinct Parent
type Answered = Child where it.name_servers.size > 0

Pending is ParentRecord {
  fn as_parent(self) -> Parent { @value }
}

Answered is ChildRecord {
  fn as_child(self) -> Child { self }
}

test "a record may be a distinct or refined type" {
  child: Answered = child_of(["b.host.net"], zone: "ample.com")
  expect report(Pending(parent_of(["a.host.net"])), child) == [
    "child.zone: is ample.com, but the parent delegates example.com",
    "parent.name_servers[0]: the child doesn't list a.host.net as a name server",
    "child.name_servers[0]: the parent doesn't list b.host.net as a name server",
  ]
}

test "a blank name doesn't vanish from the report" {
  parent = Texts { hosts: ["ns.b.net", ""] }
  expect report(parent, child_of(["ns.b.net"])) == [
    `parent.hosts[1]: "" has a label of 0 bytes, but a label must have 1 to 63`,
    `parent.hosts[1]: the child doesn't list "" as a name server`,
  ]
}
