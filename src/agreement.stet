// The delegation's own logic: whether the parent and the child agree.
import addr { Addr }
import ./entries { problems_in }
import ./fields { Checked }
import ./names { Name }
import ./problems { Fault, Problem, reports }
import ./records { AddressRecord, Child, Layout, Parent, gives }
import ./reporting { parent_subjects, reports_exactly, subjects }
import ./signing { Signing, flaw_of }

// Returns each way in which the two sides disagree, or the parent's glue doesn't fit its servers.
pub fn disagreements(
  parent: Parent,
  child: Child,
  in_parent: Layout<any Checked>,
  in_child: Layout<any Checked>,
) -> List<Problem> {
  claim reports_exactly(
    result,
    fault => has_disagreement(parent, child, fault),
    problem => subjects(parent, child, in_parent, in_child, problem),
  )

  problems = zone_problems(parent, child, in_child)
    + name_server_problems(parent, child, in_parent, in_child)
    + glue_problems(parent, in_parent)
    + address_problems(parent, child, in_parent, in_child)
    + ds_problems(parent, child, in_parent)

  // This half of the claim is much quicker to prove by itself.
  prove every fault: Fault {
    reports(problems, fault) == has_disagreement(parent, child, fault)
  }

  problems
}

fn zone_problems(parent: Parent, child: Child, in_child: Layout<any Checked>) -> List<Problem> {
  if parent.zone == child.zone { return [] }
  [Problem { place: in_child.zone, fault: :different_zone(parent.zone, child.zone) }]
}

fn name_server_problems(
  parent: Parent,
  child: Child,
  in_parent: Layout<any Checked>,
  in_child: Layout<any Checked>,
) -> List<Problem> {
  claim reports_exactly(
    result,
    fault => has_name_server_disagreement(parent, child, fault),
    problem => subjects(parent, child, in_parent, in_child, problem),
  )

  parent_servers = Set.of(parent.name_servers)
  child_servers = Set.of(child.name_servers)

  var problems = List<Problem>()
  if parent.name_servers.is_empty() {
    problems.push(Problem { place: in_parent.name_servers.place, fault: :no_name_servers })
  }

  problems += problems_in(parent.name_servers, in_parent.name_servers, server => {
    if child_servers.has(server) { none } else { :not_listed_by_child(server) }
  })

  problems += problems_in(child.name_servers, in_child.name_servers, server => {
    if parent_servers.has(server) { none } else { :not_listed_by_parent(server) }
  })

  problems
}

fn glue_problems(parent: Parent, in_parent: Layout<any Checked>) -> List<Problem> {
  claim reports_exactly(
    result,
    fault => has_glue_disagreement(parent, fault),
    problem => parent_subjects(parent, in_parent, problem),
  )

  servers = Set.of(parent.name_servers)
  glued = Set.of(parent.glue.map(record => record.name))

  missing = problems_in(parent.name_servers, in_parent.name_servers, server => {
    if server.is_inside(parent.zone) and not glued.has(server) {
      :missing_glue(server)
    } else {
      none
    }
  })

  needless = problems_in(parent.glue, in_parent.addresses, record => {
    if not record.name.is_inside(parent.zone) { return :extra_glue(record.name) }
    if servers.has(record.name) { none } else { :unused_glue(record.name) }
  })

  missing + needless
}

// Compares the addresses of the name servers that need glue and have some. Glue that's missing,
// extra or unused has been reported as that already.
fn address_problems(
  parent: Parent,
  child: Child,
  in_parent: Layout<any Checked>,
  in_child: Layout<any Checked>,
) -> List<Problem> {
  claim reports_exactly(
    result,
    fault => has_address_disagreement(parent, child, fault),
    problem => subjects(parent, child, in_parent, in_child, problem),
  )

  glued = Set.of(parent.glue.map(record => record.name))
  compared = Set.of(
    parent.name_servers.filter(server => server.is_inside(parent.zone) and glued.has(server))
  )
  parent_addresses = address_set(parent.glue)
  child_addresses = address_set(child.addresses)

  only_in_parent = problems_in(parent.glue, in_parent.addresses, record => {
    if not compared.has(record.name) or child_addresses.has((record.name, record.address)) {
      return none
    }

    :glue_not_in_child(record.name, record.address)
  })

  only_in_child = problems_in(child.addresses, in_child.addresses, record => {
    if not compared.has(record.name) or parent_addresses.has((record.name, record.address)) {
      return none
    }

    :address_not_in_glue(record.name, record.address)
  })

  only_in_parent + only_in_child
}

fn address_set(records: [AddressRecord]) -> Set<(Name, Addr)> {
  claim every name: Name {
    every address: Addr { result.has((name, address)) == gives(records, name, address) }
  }

  Set.of(records.map(record => (record.name, record.address)))
}

fn ds_problems(parent: Parent, child: Child, in_parent: Layout<any Checked>) -> List<Problem> {
  claim reports_exactly(
    result,
    fault => has_ds_disagreement(parent, child, fault),
    problem => parent_subjects(parent, in_parent, problem),
  )

  // This saves hashing the keys.
  if parent.ds.is_empty() { return [] }

  signing = Signing(parent.zone, parent.ds, child.keys)
  problems_in(parent.ds, in_parent.ds, ds => {
    if signing.flaw(ds) is some(flaw) { :bad_ds(ds, flaw) } else { none }
  })
}

// The rest is what the claims mean by a disagreement. It shares no code with the search above,
// apart from `is_inside`.

pub spec fn has_disagreement(parent: Parent, child: Child, fault: Fault) -> Bool {
  (fault == :different_zone(parent.zone, child.zone) and parent.zone != child.zone)
    or has_name_server_disagreement(parent, child, fault)
    or has_glue_disagreement(parent, fault)
    or has_address_disagreement(parent, child, fault)
    or has_ds_disagreement(parent, child, fault)
}

spec fn has_name_server_disagreement(parent: Parent, child: Child, fault: Fault) -> Bool {
  match fault {
    :no_name_servers => parent.name_servers.size == 0
    :not_listed_by_child(name) => parent.name_servers.has(name) and not child.name_servers.has(name)
    :not_listed_by_parent(name) =>
      child.name_servers.has(name) and not parent.name_servers.has(name)
    else => false
  }
}

spec fn has_glue_disagreement(parent: Parent, fault: Fault) -> Bool {
  match fault {
    :missing_glue(name) => needs_glue(parent, name) and not has_glue(parent, name)
    :extra_glue(name) => has_glue(parent, name) and not name.is_inside(parent.zone)
    :unused_glue(name) =>
      has_glue(parent, name) and name.is_inside(parent.zone) and not parent.name_servers.has(name)
    else => false
  }
}

spec fn needs_glue(parent: Parent, name: Name) -> Bool {
  parent.name_servers.has(name) and name.is_inside(parent.zone)
}

spec fn has_glue(parent: Parent, name: Name) -> Bool {
  any record in parent.glue { record.name == name }
}

spec fn has_address_disagreement(parent: Parent, child: Child, fault: Fault) -> Bool {
  match fault {
    :glue_not_in_child(name, address) => needs_glue(parent, name)
      and gives(parent.glue, name, address)
      and not gives(child.addresses, name, address)
    :address_not_in_glue(name, address) => needs_glue(parent, name)
      and has_glue(parent, name)
      and gives(child.addresses, name, address)
      and not gives(parent.glue, name, address)
    else => false
  }
}

spec fn has_ds_disagreement(parent: Parent, child: Child, fault: Fault) -> Bool {
  fault is :bad_ds(ds, flaw)
    and parent.ds.has(ds)
    and flaw_of(ds, parent.zone, parent.ds, child.keys) == flaw
}
