// Laws about several calls. This file is only here for its proofs, and users can't import it.

part proofs/field_rules, proofs/glue, proofs/limits, proofs/names, proofs/own_places, proofs/panics

must be proved

import addr { Addr }
import time
import ./delegation {
  AddressRecord, Breach, Checked, Child, ChildRecord, DnsKey, Ds, DsFlaw, Fault, Label, Name,
  Parent, ParentRecord, Place, Problem, Rule, Step, check, check_fields,
}
import ./src/agreement { disagreements, has_disagreement }
import ./src/conversions { has_breach, has_name_with, is_at, is_left_out }
import ./src/defects { can_name_a_host, defects, has_defect, is_visible_ascii, leads_nowhere }
import ./src/entries { entry_steps }
import ./src/fields { BrokenRule, is_due }
import ./src/limits { is_name_breach, is_ttl_breach, label_rule, name_rule, ttl_rule }
import ./src/names { pieces, spelled_labels }
import ./src/problems { reports }
import ./src/records { Side, child_layout, child_side, gives, parent_layout, parent_side }
import ./src/reporting { is_repeat, parent_subjects, subjects }
import ./src/signing { flaw_of, has_key_for, has_match, matches_usable_key }

// The package's own records convert to themselves, and `check_always_returns` for them. So a law
// about records of any type holds of a Parent and a Child as they are, on every call.
pub proof fn a_parent_and_a_child_convert_to_themselves(parent: Parent, child: Child) {
  claim parent.as_parent() == parent, child.as_child() == child
}

// Apart from broken field rules and defects, a delegation has no problem exactly when it's
// consistent. So a lame one never passes, and a sound one is never held up.
pub proof fn only_a_consistent_delegation_passes(parent: Parent, child: Child) {
  claim (every problem in check(parent, child) {
    problem.fault is :broken_rule(_, _) or is_defect(problem.fault)
  }) == is_consistent(parent, child)

  nothing_is_beyond_a_limit(parent, child)
  if every problem in check(parent, child) {
    problem.fault is :broken_rule(_, _) or is_defect(problem.fault)
  } {
    agreeing_sides_are_consistent(parent, child)
  }
}

// A disagreement is reported once at each entry that has it, and nowhere else.
pub proof fn each_disagreement_is_reported_once(parent: Parent, child: Child, problem: Problem) {
  require problem.fault is not :broken_rule(_, _), not is_defect(problem.fault)
  claim check(parent, child).count_of(problem) == Int(
    has_disagreement(parent, child, problem.fault) and points_at_its_subject(parent, child, problem)
  )

  nothing_is_beyond_a_limit(parent, child)
  entries_of_a_parent_have_their_items(parent)
  entries_of_a_child_have_their_items(child)
  prove check(parent, child).count_of(problem)
    == disagreements(parent, child, parent_layout(parent), child_layout(child)).count_of(problem)
  prove subjects(parent, child, parent_layout(parent), child_layout(child), problem)
        == Int(points_at_its_subject(parent, child, problem))
      or not has_disagreement(parent, child, problem.fault) by {
    cases problem.fault
  }
}

pub proof fn only_consistent_own_records_pass<P: ParentRecord, C: ChildRecord>(
  parent: P,
  child: C,
) {
  claim if check(parent, child) returns problems {
    (every problem in problems { not is_disagreement(problem.fault) })
      == is_consistent(parent.as_parent(), child.as_child())
  }

  if check(parent, child) returns problems {
    if every problem in problems { not is_disagreement(problem.fault) } {
      agreeing_sides_are_consistent(parent.as_parent(), child.as_child())
    }
  }
}

pub proof fn own_records_report_each_disagreement_once<P: ParentRecord, C: ChildRecord>(
  parent: P,
  child: C,
  problem: Problem,
) {
  require is_disagreement(problem.fault)
  claim if check(parent, child) returns problems {
    problems.count_of(problem)
      == if has_disagreement(parent.as_parent(), child.as_child(), problem.fault) {
        subjects(
          parent.as_parent(),
          child.as_child(),
          parent_layout(parent),
          child_layout(child),
          problem,
        )
      } else {
        0
      }
  }
}

// A defect is reported once for each entry that has it, whatever else is wrong. None is made up, so
// a sound delegation is never held up by one.
pub proof fn own_records_report_each_defect_once<P: ParentRecord, C: ChildRecord>(
  parent: P,
  child: C,
  problem: Problem,
) {
  require is_defect(problem.fault)
  claim if check(parent, child) returns problems {
    reports(problems, problem.fault)
        == has_defect(parent.as_parent(), parent_layout(parent), problem.fault)
      and problems.count_of(problem)
        == if has_defect(parent.as_parent(), parent_layout(parent), problem.fault) {
          parent_subjects(parent.as_parent(), parent_layout(parent), problem)
        } else {
          0
        }
  }
}

// In a Parent, it's reported at the very entry that has it, and nowhere else.
pub proof fn each_defect_is_reported_once(parent: Parent, child: Child, problem: Problem) {
  require is_defect(problem.fault)
  claim check(parent, child).count_of(problem) == Int(points_at_a_defect(parent, problem))

  entries_of_a_parent_have_their_items(parent)
  prove check(parent, child).count_of(problem)
    == defects(parent, parent_layout(parent)).count_of(problem)
  prove if has_defect(parent, parent_layout(parent), problem.fault) {
    parent_subjects(parent, parent_layout(parent), problem)
      == Int(points_at_a_defect(parent, problem))
  } by {
    cases problem.fault
  }
}

proof fn entries_of_a_parent_have_their_items(parent: Parent) {
  spec layout = parent_layout(parent)
  claim every i, name in parent.name_servers {
    entry_steps(layout.name_servers, i, parent.name_servers.size, :name(name))
      == [:field("parent"), :field("name_servers"), :item(i)]
  }

  claim every i, glue in parent.glue {
    entry_steps(layout.addresses, i, parent.glue.size, :name(glue.name))
      == [:field("parent"), :field("glue"), :item(i)]
  }

  claim every i, ds in parent.ds {
    entry_steps(layout.ds, i, parent.ds.size, :ds(ds)) == [:field("parent"), :field("ds"), :item(i)]
  }
}

proof fn entries_of_a_child_have_their_items(child: Child) {
  spec layout = child_layout(child)
  claim every i, name in child.name_servers {
    entry_steps(layout.name_servers, i, child.name_servers.size, :name(name))
      == [:field("child"), :field("name_servers"), :item(i)]
  }

  claim every i, record in child.addresses {
    entry_steps(layout.addresses, i, child.addresses.size, :name(record.name))
      == [:field("child"), :field("addresses"), :item(i)]
  }
}

// Agreeing with the child doesn't get a name server through that no host can be called.
pub proof fn only_host_names_pass<P: ParentRecord, C: ChildRecord>(parent: P, child: C) {
  claim if check(parent, child) returns problems and problems.size == 0 {
    every server in parent.as_parent().name_servers { can_name_a_host(server) }
  }

  if check(parent, child) returns problems and problems.size == 0 {
    nothing_passes_that_dns_cannot_carry(parent, child)
    prove every server in parent.as_parent().name_servers {
      not has_defect(parent.as_parent(), parent_layout(parent), :not_a_host_name(server))
    }
  }
}

// A delegation that passes has as many name servers as it lists.
pub proof fn no_server_passes_for_two<P: ParentRecord, C: ChildRecord>(parent: P, child: C) {
  claim if check(parent, child) returns problems and problems.size == 0 {
    are_all_different(parent.as_parent().name_servers)
  }

  if check(parent, child) returns problems and problems.size == 0 {
    prove every index, server in parent.as_parent().name_servers {
      not has_defect(parent.as_parent(), parent_layout(parent), :repeated_name_server(server))
        and not is_repeat(parent.as_parent().name_servers, index, server)
    }
  }
}

// No space, control byte or unconverted international letter hides in a zone that passes.
pub proof fn only_a_visible_zone_passes<P: ParentRecord, C: ChildRecord>(parent: P, child: C) {
  claim if check(parent, child) returns problems and problems.size == 0 {
    is_visible_ascii(parent.as_parent().zone)
  }

  if check(parent, child) returns problems and problems.size == 0 {
    nothing_passes_that_dns_cannot_carry(parent, child)
    prove not has_defect(
      parent.as_parent(),
      parent_layout(parent),
      :invisible_byte(parent.as_parent().zone),
    )
  }
}

// Glue that passes never sends a resolver to itself, to its own link, to a group or to no address.
pub proof fn no_glue_that_passes_leads_nowhere<P: ParentRecord, C: ChildRecord>(
  parent: P,
  child: C,
) {
  claim if check(parent, child) returns problems and problems.size == 0 {
    every glue in parent.as_parent().glue { not leads_nowhere(glue.address) }
  }

  if check(parent, child) returns problems and problems.size == 0 {
    prove every glue in parent.as_parent().glue {
      not has_defect(
        parent.as_parent(),
        parent_layout(parent),
        :unreachable_glue(glue.name, glue.address),
      )
    }
  }
}

// A conversion can't get a delegation through by leaving out DS records. This takes the length of
// the named list from the code, and `no_signer_goes_missing` doesn't.
pub proof fn too_few_ds_records_never_pass<P: ParentRecord, C: ChildRecord>(parent: P, child: C) {
  claim if check(parent, child) returns problems and problems.size == 0 {
    parent.as_parent().ds.size >= parent_layout(parent).ds.size
  }

  if check(parent, child) returns problems and problems.size == 0 {
    spec fault = Fault.dropped_ds(parent.as_parent().ds.size, parent_layout(parent).ds.size)
    prove not has_defect(parent.as_parent(), parent_layout(parent), fault)
  }
}

// A signed delegation that passes can be validated with each of its algorithms.
pub proof fn each_algorithm_that_passes_has_a_match<P: ParentRecord, C: ChildRecord>(
  parent: P,
  child: C,
  ds: Ds,
) {
  claim if check(parent, child) returns problems
      and problems.size == 0
      and parent.as_parent().ds.has(ds) {
    any it in parent.as_parent().ds {
      it.algorithm == ds.algorithm
        and matches_usable_key(it, parent.as_parent().zone, child.as_child().keys)
    }
  }

  if check(parent, child) returns _ { only_consistent_own_records_pass(parent, child) }
}

// Nobody is told to change a DS that works.
pub proof fn a_matching_ds_is_never_reported<P: ParentRecord, C: ChildRecord>(
  parent: P,
  child: C,
  ds: Ds,
  flaw: DsFlaw,
) {
  claim if check(parent, child) returns problems
      and matches_usable_key(ds, parent.as_parent().zone, child.as_child().keys) {
    not reports(problems, :bad_ds(ds, flaw))
  }
}

// A SHA-1 digest that was cut short or mislabeled doesn't get through, whatever is beside it.
pub proof fn a_sha1_ds_of_the_wrong_size_is_reported<P: ParentRecord, C: ChildRecord>(
  parent: P,
  child: C,
  ds: Ds,
) {
  require ds.digest_type == 1, ds.digest.size != 20
  claim if check(parent, child) returns problems and parent.as_parent().ds.has(ds) {
    reports(problems, :bad_ds(ds, :wrong_digest_size))
  }
}

// Nobody is turned away for a SHA-1 DS that they were given along with one that works.
pub proof fn a_spare_sha1_ds_is_never_reported<P: ParentRecord, C: ChildRecord>(
  parent: P,
  child: C,
  ds: Ds,
  flaw: DsFlaw,
) {
  claim if check(parent, child) returns problems
      and is_spare_sha1(parent.as_parent(), child.as_child(), ds) {
    not reports(problems, :bad_ds(ds, flaw))
  }
}

// However SHA-1 DS records are added, removed or changed, the others get the same flaws.
pub proof fn sha1_changes_no_other_ds<P: ParentRecord, C: ChildRecord>(
  parent: P,
  changed: P,
  child: C,
  ds: Ds,
  flaw: DsFlaw,
) {
  require ds.digest_type != 1
  claim if check(parent, child) returns problems
      and check(changed, child) returns changed_problems
      and is_same_apart_from_sha1(parent.as_parent(), changed.as_parent()) {
    reports(problems, :bad_ds(ds, flaw)) == reports(changed_problems, :bad_ds(ds, flaw))
  }
}

spec fn is_defect(fault: Fault) -> Bool {
  fault is :invisible_byte(_)
    | :not_a_host_name(_)
    | :repeated_name_server(_)
    | :unreachable_glue(_, _)
    | :dropped_ds(_, _)
}

spec fn is_disagreement(fault: Fault) -> Bool {
  fault is not :broken_rule(_, _) | :beyond_limit(_) and not is_defect(fault)
}

spec fn is_same_apart_from_sha1(a: Parent, b: Parent) -> Bool {
  a.zone == b.zone
    and (every ds in a.ds { ds.digest_type == 1 or b.ds.has(ds) })
    and every ds in b.ds { ds.digest_type == 1 or a.ds.has(ds) }
}

proof fn agreeing_sides_are_consistent(parent: Parent, child: Child) {
  require every fault: Fault { not has_disagreement(parent, child, fault) }
  claim is_consistent(parent, child)

  // Each way to be inconsistent has a fault.
  prove not has_disagreement(parent, child, :different_zone(parent.zone, child.zone))
  prove not has_disagreement(parent, child, :no_name_servers)
  prove every server in parent.name_servers {
    not has_disagreement(parent, child, :not_listed_by_child(server))
      and not has_disagreement(parent, child, :missing_glue(server))
  }

  prove every server in child.name_servers {
    not has_disagreement(parent, child, :not_listed_by_parent(server))
  }

  prove every glue in parent.glue {
    not has_disagreement(parent, child, :extra_glue(glue.name))
      and not has_disagreement(parent, child, :unused_glue(glue.name))
      and not has_disagreement(parent, child, :glue_not_in_child(glue.name, glue.address))
  }

  prove every record in child.addresses {
    not has_disagreement(parent, child, :address_not_in_glue(record.name, record.address))
  }

  prove every ds in parent.ds {
    if flaw_of(ds, parent.zone, parent.ds, child.keys) is some(flaw) {
      not has_disagreement(parent, child, :bad_ds(ds, flaw))
    }
  }
}

spec fn is_consistent(parent: Parent, child: Child) -> Bool {
  parent.zone == child.zone
    and parent.name_servers.size > 0
    and (every server in parent.name_servers { child.name_servers.has(server) })
    and (every server in child.name_servers { parent.name_servers.has(server) })
    and (every glue in parent.glue {
      parent.name_servers.has(glue.name)
        and glue.name.is_inside(parent.zone)
        and gives(child.addresses, glue.name, glue.address)
    })
    and (every ds in parent.ds {
      matches_usable_key(ds, parent.zone, child.keys)
        or is_for_the_next_key(parent, child, ds)
        or is_spare_sha1(parent, child, ds)
    })
    and every server in parent.name_servers {
      if server.is_inside(parent.zone) { has_complete_glue(parent, child, server) }
    }
}

// The DS is well formed, the child doesn't have its key yet, and its algorithm works without it.
spec fn is_for_the_next_key(parent: Parent, child: Child, ds: Ds) -> Bool {
  ds.digest_type == 2
    and ds.digest.size == 32
    and not has_key_for(ds, child.keys)
    and has_match(ds.algorithm, parent.zone, parent.ds, child.keys)
}

// The DS has a SHA-1 digest of the right length, and its algorithm works without it.
spec fn is_spare_sha1(parent: Parent, child: Child, ds: Ds) -> Bool {
  ds.digest_type == 1
    and ds.digest.size == 20
    and has_match(ds.algorithm, parent.zone, parent.ds, child.keys)
}

// The server has glue, with every address that the child gives it.
spec fn has_complete_glue(parent: Parent, child: Child, server: Name) -> Bool {
  (any glue in parent.glue { glue.name == server }) and every record in child.addresses {
    if record.name == server { gives(parent.glue, server, record.address) }
  }
}

spec fn are_all_different(names: [Name]) -> Bool {
  every later in 0..names.size {
    every earlier in 0..later { names[earlier] != names[later] }
  }
}

// Following the problem's place through the records leads to what its fault speaks of.
spec fn points_at_its_subject(parent: Parent, child: Child, problem: Problem) -> Bool {
  match problem.place.steps {
    [:field("child"), :field("zone")] => problem.fault == :different_zone(parent.zone, child.zone)
    [:field("parent"), :field("name_servers")] => problem.fault == :no_name_servers
    [:field("parent"), :field("name_servers"), :item(i)] => parent.name_servers.get(i) is some(name)
      and (problem.fault == :not_listed_by_child(name) or problem.fault == :missing_glue(name))
    [:field("child"), :field("name_servers"), :item(i)] =>
      child.name_servers.get(i) is some(name) and problem.fault == :not_listed_by_parent(name)
    [:field("parent"), :field("glue"), :item(i)] => parent.glue.get(i) is some(glue)
      and (problem.fault == :extra_glue(glue.name)
        or problem.fault == :unused_glue(glue.name)
        or problem.fault == :glue_not_in_child(glue.name, glue.address))
    [:field("child"), :field("addresses"), :item(i)] => child.addresses.get(i) is some(record)
      and problem.fault == :address_not_in_glue(record.name, record.address)
    [:field("parent"), :field("ds"), :item(i)] =>
      problem.fault is :bad_ds(ds, _) and parent.ds.get(i) == ds
    else => false
  }
}

// Following the problem's place through the record leads to a value that has its defect.
spec fn points_at_a_defect(parent: Parent, problem: Problem) -> Bool {
  match problem.place.steps {
    [:field("parent"), :field("zone")] => problem.fault == :invisible_byte(parent.zone)
      and name_fits(parent.zone)
      and not is_visible_ascii(parent.zone)
    [:field("parent"), :field("name_servers"), :item(i)] => parent.name_servers.get(i) is some(name)
      and ((problem.fault == :not_a_host_name(name)
          and name_fits(name)
          and not can_name_a_host(name))
        or (problem.fault == :repeated_name_server(name) and parent.name_servers[..i].has(name)))
    [:field("parent"), :field("glue"), :item(i)] => parent.glue.get(i) is some(glue)
      and problem.fault == :unreachable_glue(glue.name, glue.address)
      and leads_nowhere(glue.address)
    else => false
  }
}
