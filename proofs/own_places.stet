// Where a disagreement is put, in a record whose conversions may return anything at all.

part of proved

pub data Host { name: Name, alias: Text?, addresses: List<Addr> }
pub data Listing { zone: Name, hosts: List<Host>, parent: Parent, child: Child }

Listing is Checked { skip parent, child }

Listing is ParentRecord {
  name_servers_field = "hosts"
  glue_field = "hosts"

  fn as_parent(self) -> Parent { @parent }
}

Listing is ChildRecord {
  name_servers_field = "hosts"
  addresses_field = "hosts"

  fn as_child(self) -> Child { @child }
}

// Whoever follows a disagreement's place to a host finds there the name that it speaks of.
pub proof fn nobody_is_sent_to_the_wrong_host(
  parent: Listing,
  child: Listing,
  problem: Problem,
  name: Name,
) {
  require speaks_of(problem.fault, name)
  claim if check(parent, child).has(problem) {
    match problem.place.steps {
      [:field("parent"), :field("hosts"), :item(i)] =>
        parent.hosts.get(i) is some(host) and is_called(host, name)
      [:field("child"), :field("hosts"), :item(i)] =>
        child.hosts.get(i) is some(host) and is_called(host, name)
      [:field("parent"), :field("hosts")] | [:field("child"), :field("hosts")] => true
      else => false
    }
  }
}

spec fn is_called(host: Host, name: Name) -> Bool {
  host.name == name
    or (host.alias is some(text)
      and spelled_labels(text) is some(labels)
      and labels.size == name.labels.size
      and every i in 0..labels.size { name.labels[i] == labels[i].lower_ascii() })
}

spec fn speaks_of(fault: Fault, name: Name) -> Bool {
  match fault {
    :not_listed_by_child(it) | :not_listed_by_parent(it) => it == name
    :missing_glue(it) | :extra_glue(it) | :unused_glue(it) => it == name
    :glue_not_in_child(it, _) | :address_not_in_glue(it, _) => it == name
    :broken_rule(_, _) | :beyond_limit(_) | :different_zone(_, _) | :no_name_servers => false
  }
}
