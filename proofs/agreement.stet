// A delegation passes just if its two sides agree, and each disagreement is reported once.

part of proved

// A delegation has no disagreement exactly when it's consistent. So a lame one never passes, and a
// sound one is never held up.
pub proof fn only_consistent_own_records_pass<P: ParentRecord, C: ChildRecord>(
  parent: P,
  child: C,
) {
  claim if check(parent, child) returns problems {
    (every problem in problems { not is_disagreement(problem.fault) })
      == is_consistent(parent.as_parent(), child.as_child())
  }

  if check(parent, child) returns problems {
    if every problem in problems { not is_disagreement(problem.fault) } {
      agreeing_sides_are_consistent(parent.as_parent(), child.as_child())
    }
  }
}

// The same for a Parent and a Child, whose only other problems are broken field rules and defects.
pub proof fn only_a_consistent_delegation_passes(parent: Parent, child: Child) {
  claim (every problem in check(parent, child) {
    problem.fault is :broken_rule(_, _) or is_defect(problem.fault)
  }) == is_consistent(parent, child)

  nothing_is_beyond_a_limit(parent, child)
  if every problem in check(parent, child) {
    problem.fault is :broken_rule(_, _) or is_defect(problem.fault)
  } {
    agreeing_sides_are_consistent(parent, child)
  }
}

// A disagreement is reported once for each entry that has it, and none is made up.
pub proof fn own_records_report_each_disagreement_once<P: ParentRecord, C: ChildRecord>(
  parent: P,
  child: C,
  problem: Problem,
) {
  require is_disagreement(problem.fault)
  claim if check(parent, child) returns problems {
    problems.count_of(problem)
      == if has_disagreement(parent.as_parent(), child.as_child(), problem.fault) {
        subjects(
          parent.as_parent(),
          child.as_child(),
          parent_layout(parent),
          child_layout(child),
          problem,
        )
      } else {
        0
      }
  }
}

// In a Parent or a Child, it's reported at the very entry that has it, and nowhere else.
pub proof fn each_disagreement_is_reported_once(parent: Parent, child: Child, problem: Problem) {
  require problem.fault is not :broken_rule(_, _), not is_defect(problem.fault)
  claim check(parent, child).count_of(problem) == Int(
    has_disagreement(parent, child, problem.fault) and points_at_its_subject(parent, child, problem)
  )

  nothing_is_beyond_a_limit(parent, child)
  prove check(parent, child).count_of(problem)
    == disagreements(parent, child, parent_layout(parent), child_layout(child)).count_of(problem)
  if has_disagreement(parent, child, problem.fault) {
    place_leads_to_its_subject(parent, child, problem)
  }
}

// Definitions. The disagreements themselves are defined beside their code, in src/agreement.stet.

spec fn is_disagreement(fault: Fault) -> Bool {
  fault is not :broken_rule(_, _) | :beyond_limit(_) and not is_defect(fault)
}

spec fn is_consistent(parent: Parent, child: Child) -> Bool {
  parent.zone == child.zone
    and parent.name_servers.size > 0
    and (every server in parent.name_servers { child.name_servers.has(server) })
    and (every server in child.name_servers { parent.name_servers.has(server) })
    and (every glue in parent.glue {
      parent.name_servers.has(glue.name)
        and glue.name.is_inside(parent.zone)
        and gives(child.addresses, glue.name, glue.address)
    })
    and (every ds in parent.ds {
      matches_usable_key(ds, parent.zone, child.keys)
        or is_for_the_next_key(parent, child, ds)
        or is_spare_sha1(parent, child, ds)
    })
    and every server in parent.name_servers {
      if server.is_inside(parent.zone) { has_complete_glue(parent, child, server) }
    }
}

// The DS is well formed, the child doesn't have its key yet, and its algorithm works without it.
spec fn is_for_the_next_key(parent: Parent, child: Child, ds: Ds) -> Bool {
  ds.digest_type == 2
    and ds.digest.size == 32
    and not has_key_for(ds, child.keys)
    and has_match(ds.algorithm, parent.zone, parent.ds, child.keys)
}

// The server has glue, with every address that the child gives it.
spec fn has_complete_glue(parent: Parent, child: Child, server: Name) -> Bool {
  (any glue in parent.glue { glue.name == server }) and every record in child.addresses {
    if record.name == server { gives(parent.glue, server, record.address) }
  }
}

// Following the problem's place through the records leads to what its fault speaks of.
spec fn points_at_its_subject(parent: Parent, child: Child, problem: Problem) -> Bool {
  match problem.place.steps {
    [:field("child"), :field("zone")] => problem.fault == :different_zone(parent.zone, child.zone)
    [:field("parent"), :field("name_servers")] => problem.fault == :no_name_servers
    [:field("parent"), :field("name_servers"), :item(i)] => parent.name_servers.get(i) is some(name)
      and (problem.fault == :not_listed_by_child(name) or problem.fault == :missing_glue(name))
    [:field("child"), :field("name_servers"), :item(i)] =>
      child.name_servers.get(i) is some(name) and problem.fault == :not_listed_by_parent(name)
    [:field("parent"), :field("glue"), :item(i)] => parent.glue.get(i) is some(glue)
      and (problem.fault == :extra_glue(glue.name)
        or problem.fault == :unused_glue(glue.name)
        or problem.fault == :glue_not_in_child(glue.name, glue.address))
    [:field("child"), :field("addresses"), :item(i)] => child.addresses.get(i) is some(record)
      and problem.fault == :address_not_in_glue(record.name, record.address)
    [:field("parent"), :field("ds"), :item(i)] =>
      problem.fault is :bad_ds(ds, _) and parent.ds.get(i) == ds
    else => false
  }
}

// Lemmas

proof fn agreeing_sides_are_consistent(parent: Parent, child: Child) {
  require every fault: Fault { not has_disagreement(parent, child, fault) }
  claim is_consistent(parent, child)

  // Each way to be inconsistent has a fault.
  prove not has_disagreement(parent, child, :different_zone(parent.zone, child.zone))
  prove not has_disagreement(parent, child, :no_name_servers)
  prove every server in parent.name_servers {
    not has_disagreement(parent, child, :not_listed_by_child(server))
      and not has_disagreement(parent, child, :missing_glue(server))
  }

  prove every server in child.name_servers {
    not has_disagreement(parent, child, :not_listed_by_parent(server))
  }

  prove every glue in parent.glue {
    not has_disagreement(parent, child, :extra_glue(glue.name))
      and not has_disagreement(parent, child, :unused_glue(glue.name))
      and not has_disagreement(parent, child, :glue_not_in_child(glue.name, glue.address))
  }

  prove every record in child.addresses {
    not has_disagreement(parent, child, :address_not_in_glue(record.name, record.address))
  }

  prove every ds in parent.ds {
    if flaw_of(ds, parent.zone, parent.ds, child.keys) is some(flaw) {
      not has_disagreement(parent, child, :bad_ds(ds, flaw))
    }
  }
}

proof fn place_leads_to_its_subject(parent: Parent, child: Child, problem: Problem) {
  require is_disagreement(problem.fault)
  require if problem.fault is :different_zone(a, b) { a == parent.zone and b == child.zone }
  claim subjects(parent, child, parent_layout(parent), child_layout(child), problem)
      == Int(points_at_its_subject(parent, child, problem)) by {
    entries_of_a_parent_have_their_items(parent)
    entries_of_a_child_have_their_items(child)
    cases problem.fault
  }
}
