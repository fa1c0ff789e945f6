// Where a problem with one entry is put. The laws use sample records, whose conversions may return
// anything at all.

part of proved

pub data Host { name: Name, alias: Text?, addresses: List<Addr> }
pub data Hosted { zone: Name, hosts: List<Host>, parent: Parent, child: Child }

Hosted is Checked { skip parent, child }

Hosted is ParentRecord {
  name_servers_field = "hosts"
  glue_field = "hosts"

  fn as_parent(self) -> Parent { @parent }
}

Hosted is ChildRecord {
  name_servers_field = "hosts"
  addresses_field = "hosts"

  fn as_child(self) -> Child { @child }
}

// Whoever follows a disagreement's place to a host finds there the name that it speaks of.
pub proof fn nobody_is_sent_to_the_wrong_host(
  parent: Hosted,
  child: Hosted,
  problem: Problem,
  name: Name,
) {
  require speaks_of(problem.fault, name)
  claim if check(parent, child).has(problem) {
    match problem.place.steps {
      [:field("parent"), :field("hosts"), :item(i)] =>
        parent.hosts.get(i) is some(host) and is_called(host, name)
      [:field("child"), :field("hosts"), :item(i)] =>
        child.hosts.get(i) is some(host) and is_called(host, name)
      [:field("parent"), :field("hosts")] | [:field("child"), :field("hosts")] => true
      else => false
    }
  }

  prove if check(parent, child).has(problem) {
    subjects(parent.parent, child.child, parent_layout(parent), child_layout(child), problem) > 0
  }
}

// Nor is a name that's beyond DNS's limits put at a host that doesn't hold it.
pub proof fn a_bad_name_is_not_put_at_the_wrong_host(
  parent: Hosted,
  child: Hosted,
  problem: Problem,
  name: Name,
  i: Int,
) {
  require problem.fault is :beyond_limit(:long_name(it, _) | :bad_label(it, _)) and it == name
  require check(parent, child).has(problem)
  claim if problem.place.steps == [:field("parent"), :field("hosts"), :item(i)] {
    parent.hosts.get(i) is some(host) and is_called(host, name)
  }

  claim if problem.place.steps == [:field("child"), :field("hosts"), :item(i)] {
    child.hosts.get(i) is some(host) and is_called(host, name)
  }

  if problem.fault is :beyond_limit(breach) {
    prove is_at(parent_side(parent.parent), parent_layout(parent), problem.place, breach)
      or is_at(child_side(child.child), child_layout(child), problem.place, breach)
  }
}

// A Hosted names no list for its DS records.
pub proof fn a_ds_without_a_list_is_at_the_whole_record(
  parent: Hosted,
  child: Child,
  problem: Problem,
) {
  require problem.fault is :bad_ds(_, _)
  claim if check(parent, child).has(problem) { problem.place.steps == [:field("parent")] }
}

pub data Signer { ds: Ds?, text: Text }
pub data Signed { zone: Name, hosts: List<Name>, signers: List<Signer>, parent: Parent }

Signed is Checked { skip parent }

Signed is ParentRecord {
  name_servers_field = "hosts"
  glue_field = "hosts"
  ds_field = "signers"

  fn as_parent(self) -> Parent { @parent }
}

// Whoever follows a problem's place to a signer finds there the DS that it speaks of.
pub proof fn nobody_is_sent_to_the_wrong_ds(
  parent: Signed,
  child: Child,
  problem: Problem,
  ds: Ds,
) {
  require problem.fault is :bad_ds(it, _) and it == ds
  claim if check(parent, child).has(problem) {
    match problem.place.steps {
      [:field("parent"), :field("signers"), :item(i)] =>
        parent.signers.get(i) is some(signer) and (signer.ds == ds or Ds.read(signer.text) == ds)
      [:field("parent"), :field("signers")] => true
      else => false
    }
  }
}

// Definitions

spec fn is_called(host: Host, name: Name) -> Bool {
  host.name == name
    or (host.alias is some(text)
      and spelled_labels(text) is some(labels)
      and labels.size == name.labels.size
      and every i in 0..labels.size { name.labels[i] == labels[i].lower_ascii() })
}

spec fn speaks_of(fault: Fault, name: Name) -> Bool {
  match fault {
    :not_a_host_name(it) | :repeated_name_server(it) | :unreachable_glue(it, _) => it == name
    :not_listed_by_child(it) | :not_listed_by_parent(it) => it == name
    :missing_glue(it) | :extra_glue(it) | :unused_glue(it) => it == name
    :glue_not_in_child(it, _) | :address_not_in_glue(it, _) => it == name
    :invisible_byte(_) | :dropped_ds(_, _) | :bad_ds(_, _) => false
    :broken_rule(_, _) | :beyond_limit(_) | :different_zone(_, _) | :no_name_servers => false
  }
}

// Lemmas for the laws that put a problem at its very entry of a Parent or a Child

proof fn entries_of_a_parent_have_their_items(parent: Parent) {
  spec layout = parent_layout(parent)
  claim every i, name in parent.name_servers {
    entry_steps(layout.name_servers, i, parent.name_servers.size, :name(name))
      == [:field("parent"), :field("name_servers"), :item(i)]
  }

  claim every i, glue in parent.glue {
    entry_steps(layout.addresses, i, parent.glue.size, :name(glue.name))
      == [:field("parent"), :field("glue"), :item(i)]
  }

  claim every i, ds in parent.ds {
    entry_steps(layout.ds, i, parent.ds.size, :ds(ds)) == [:field("parent"), :field("ds"), :item(i)]
  }
}

proof fn entries_of_a_child_have_their_items(child: Child) {
  spec layout = child_layout(child)
  claim every i, name in child.name_servers {
    entry_steps(layout.name_servers, i, child.name_servers.size, :name(name))
      == [:field("child"), :field("name_servers"), :item(i)]
  }

  claim every i, record in child.addresses {
    entry_steps(layout.addresses, i, child.addresses.size, :name(record.name))
      == [:field("child"), :field("addresses"), :item(i)]
  }
}
