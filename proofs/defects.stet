// What has a defect never passes, and each defect is reported once.

part of proved

// A defect is reported once for each entry that has it, whatever else is wrong. None is made up, so
// a sound delegation is never held up by one.
pub proof fn own_records_report_each_defect_once<P: ParentRecord, C: ChildRecord>(
  parent: P,
  child: C,
  problem: Problem,
) {
  require is_defect(problem.fault)
  claim if check(parent, child) returns problems {
    reports(problems, problem.fault)
        == has_defect(parent.as_parent(), parent_layout(parent), problem.fault)
      and problems.count_of(problem)
        == if has_defect(parent.as_parent(), parent_layout(parent), problem.fault) {
          parent_subjects(parent.as_parent(), parent_layout(parent), problem)
        } else {
          0
        }
  }
}

// In a Parent, it's reported at the very entry that has it, and nowhere else.
pub proof fn each_defect_is_reported_once(parent: Parent, child: Child, problem: Problem) {
  require is_defect(problem.fault)
  claim check(parent, child).count_of(problem) == Int(points_at_a_defect(parent, problem))

  entries_of_a_parent_have_their_items(parent)
  prove check(parent, child).count_of(problem)
    == defects(parent, parent_layout(parent)).count_of(problem)
  prove if has_defect(parent, parent_layout(parent), problem.fault) {
    parent_subjects(parent, parent_layout(parent), problem)
      == Int(points_at_a_defect(parent, problem))
  } by {
    cases problem.fault
  }
}

// Agreeing with the child doesn't get a name server through that no host can be called.
pub proof fn only_host_names_pass<P: ParentRecord, C: ChildRecord>(parent: P, child: C) {
  claim if check(parent, child) returns problems and problems.size == 0 {
    every server in parent.as_parent().name_servers { can_name_a_host(server) }
  }

  if check(parent, child) returns problems and problems.size == 0 {
    nothing_passes_that_dns_cannot_carry(parent, child)
    prove every server in parent.as_parent().name_servers {
      not has_defect(parent.as_parent(), parent_layout(parent), :not_a_host_name(server))
    }
  }
}

// A delegation that passes has as many name servers as it lists.
pub proof fn no_server_passes_for_two<P: ParentRecord, C: ChildRecord>(parent: P, child: C) {
  claim if check(parent, child) returns problems and problems.size == 0 {
    are_all_different(parent.as_parent().name_servers)
  }

  if check(parent, child) returns problems and problems.size == 0 {
    prove every index, server in parent.as_parent().name_servers {
      not has_defect(parent.as_parent(), parent_layout(parent), :repeated_name_server(server))
        and not is_repeat(parent.as_parent().name_servers, index, server)
    }
  }
}

// No space, control byte or unconverted international letter hides in a zone that passes.
pub proof fn only_a_visible_zone_passes<P: ParentRecord, C: ChildRecord>(parent: P, child: C) {
  claim if check(parent, child) returns problems and problems.size == 0 {
    is_visible_ascii(parent.as_parent().zone)
  }

  if check(parent, child) returns problems and problems.size == 0 {
    nothing_passes_that_dns_cannot_carry(parent, child)
    prove not has_defect(
      parent.as_parent(),
      parent_layout(parent),
      :invisible_byte(parent.as_parent().zone),
    )
  }
}

// Glue that passes never sends a resolver to itself, to its own link, to a group or to no address.
pub proof fn no_glue_that_passes_leads_nowhere<P: ParentRecord, C: ChildRecord>(
  parent: P,
  child: C,
) {
  claim if check(parent, child) returns problems and problems.size == 0 {
    every glue in parent.as_parent().glue { not leads_nowhere(glue.address) }
  }

  if check(parent, child) returns problems and problems.size == 0 {
    prove every glue in parent.as_parent().glue {
      not has_defect(
        parent.as_parent(),
        parent_layout(parent),
        :unreachable_glue(glue.name, glue.address),
      )
    }
  }
}

// A conversion can't get a delegation through by leaving out DS records. This takes the length of
// the named list from the code, and `no_signer_goes_missing` doesn't.
pub proof fn too_few_ds_records_never_pass<P: ParentRecord, C: ChildRecord>(parent: P, child: C) {
  claim if check(parent, child) returns problems and problems.size == 0 {
    parent.as_parent().ds.size >= parent_layout(parent).ds.size
  }

  if check(parent, child) returns problems and problems.size == 0 {
    spec fault = Fault.dropped_ds(parent.as_parent().ds.size, parent_layout(parent).ds.size)
    prove not has_defect(parent.as_parent(), parent_layout(parent), fault)
  }
}

// What passes has at least as many DS records as the record has signers. `Signed` is the sample
// record in places.stet.
pub proof fn no_signer_goes_missing(parent: Signed, child: Child) {
  claim if check(parent, child).is_empty() { parent.parent.ds.size >= parent.signers.size }

  // Calling the law for any type would have that proved only for these types.
  spec fault = Fault.dropped_ds(parent.parent.ds.size, parent.signers.size)
  prove if check(parent, child).is_empty() {
    not has_defect(parent.parent, parent_layout(parent), fault)
  }
}

// Definitions. The defects themselves are defined beside their code, in src/defects.stet.

spec fn is_defect(fault: Fault) -> Bool {
  fault is :invisible_byte(_)
    | :not_a_host_name(_)
    | :repeated_name_server(_)
    | :unreachable_glue(_, _)
    | :dropped_ds(_, _)
}

// Following the problem's place through the record leads to a value that has its defect.
spec fn points_at_a_defect(parent: Parent, problem: Problem) -> Bool {
  match problem.place.steps {
    [:field("parent"), :field("zone")] => problem.fault == :invisible_byte(parent.zone)
      and name_fits(parent.zone)
      and not is_visible_ascii(parent.zone)
    [:field("parent"), :field("name_servers"), :item(i)] => parent.name_servers.get(i) is some(name)
      and ((problem.fault == :not_a_host_name(name)
          and name_fits(name)
          and not can_name_a_host(name))
        or (problem.fault == :repeated_name_server(name) and parent.name_servers[..i].has(name)))
    [:field("parent"), :field("glue"), :item(i)] => parent.glue.get(i) is some(glue)
      and problem.fault == :unreachable_glue(glue.name, glue.address)
      and leads_nowhere(glue.address)
    else => false
  }
}

spec fn are_all_different(names: [Name]) -> Bool {
  every later in 0..names.size {
    every earlier in 0..later { names[earlier] != names[later] }
  }
}
