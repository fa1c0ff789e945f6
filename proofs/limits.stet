// What a conversion returns is held to DNS's own limits.

part of proved

// However the records keep their values, what passes can be put in a DNS message.
pub proof fn nothing_passes_that_dns_cannot_carry<P: ParentRecord, C: ChildRecord>(
  parent: P,
  child: C,
) {
  claim if check(parent, child) returns problems and problems.size == 0 {
    can_be_carried(parent.as_parent(), child.as_child())
  }

  if check(parent, child) returns problems and problems.size == 0 {
    side_without_breaches_fits(parent_side(parent.as_parent()))
    side_without_breaches_fits(child_side(child.as_child()))
  }
}

// A breach is reported once for each side that has it, unless that side's own rules have reported
// its value. No other is, so a delegation that's within the limits is never held up by them.
pub proof fn each_breach_is_reported_once<P: ParentRecord, C: ChildRecord>(
  parent: P,
  child: C,
  breach: Breach,
) {
  claim if check(parent, child) returns problems
      and check_fields(parent, "parent") returns in_parent
      and check_fields(child, "child") returns in_child {
    problems.count(problem => problem.fault == :beyond_limit(breach))
      == Int(is_new(parent, in_parent, parent_side(parent.as_parent()), breach))
        + Int(is_new(child, in_child, child_side(child.as_child()), breach))
  }

  if check(parent, child) returns _ {
    prove check_fields(parent, "parent").count(it => it.fault == :beyond_limit(breach)) == 0
    prove check_fields(child, "child").count(it => it.fault == :beyond_limit(breach)) == 0
    spec rest = disagreements(
      parent.as_parent(),
      child.as_child(),
      parent_layout(parent),
      child_layout(child),
    )
    prove not reports(rest, :beyond_limit(breach))
    prove rest.count(it => it.fault == :beyond_limit(breach)) == 0
  }
}

// In a Parent or a Child, each breach is a broken field rule, so it isn't reported again.
pub proof fn nothing_is_beyond_a_limit(parent: Parent, child: Child) {
  claim every problem in check(parent, child) { problem.fault is not :beyond_limit(_) }

  if check(parent, child).first_where(it => it.fault is :beyond_limit(_)) is some(problem)
      and problem.fault is :beyond_limit(breach) {
    parent_reports_its_breach(parent, breach)
    child_reports_its_breach(child, breach)
  }
}

// Definitions

spec fn can_be_carried(parent: Parent, child: Child) -> Bool {
  side_fits(parent.zone, parent.ttl, parent.name_servers, parent.glue)
    and side_fits(child.zone, child.ttl, child.name_servers, child.addresses)
}

spec fn side_fits(zone: Name, ttl: Int, servers: [Name], records: [AddressRecord]) -> Bool {
  name_fits(zone)
    and ttl_fits(ttl)
    and (every server in servers { name_fits(server) })
    and every record in records { name_fits(record.name) and ttl_fits(record.ttl) }
}

spec fn name_fits(name: Name) -> Bool {
  name.labels.sum(label => label.size) + name.labels.size + 1 <= 255
    and every label in name.labels { 1 <= label.size <= 63 }
}

spec fn ttl_fits(ttl: Int) -> Bool { 0 <= ttl < 1 << 31 }

// This takes the search for a record's Names from the code.
spec fn is_new(record: any Checked, broken: [Problem], side: Side, breach: Breach) -> Bool {
  has_breach(side, breach) and not is_left_out(record, broken, breach)
}

// Lemmas

proof fn parent_reports_its_breach(parent: Parent, breach: Breach) {
  claim if has_breach(parent_side(parent), breach) {
    is_left_out(parent, check_fields(parent, "parent"), breach)
  }

  if has_breach(parent_side(parent), breach) {
    prove breach is :bad_ttl(_) or has_name_with(parent, breach)
    spec it = as_broken_rule(parent_side(parent), "parent", "glue", breach)
    prove is_due(parent, [], [:field("parent")], it)
    prove check_fields(parent, "parent")
        .count_of(Problem { place: it.place, fault: :broken_rule(it.rule, it.found) })
      == 1
  }
}

proof fn child_reports_its_breach(child: Child, breach: Breach) {
  claim if has_breach(child_side(child), breach) {
    is_left_out(child, check_fields(child, "child"), breach)
  }

  if has_breach(child_side(child), breach) {
    prove breach is :bad_ttl(_) or has_name_with(child, breach)
    spec it = as_broken_rule(child_side(child), "child", "addresses", breach)
    prove is_due(child, [], [:field("child")], it)
    prove check_fields(child, "child")
        .count_of(Problem { place: it.place, fault: :broken_rule(it.rule, it.found) })
      == 1
  }
}

// The field rule that one of a side's breaches breaks. `list` is its field for address records.
spec fn as_broken_rule(side: Side, root: Str, list: Str, breach: Breach) -> BrokenRule {
  steps = [Step.field(root)] + steps_to(side, list, breach)
  match breach {
    :long_name(_, size) => BrokenRule { place: Place { steps }, rule: name_rule, found: size }
    :bad_ttl(ttl) => BrokenRule { place: Place { steps }, rule: ttl_rule, found: ttl }
    :bad_label(name, size) => {
      index = name.labels.find_where(label => label.size == 0 or label.size > 63) else 0
      place = Place { steps: steps + [:field("labels"), :item(index)] }
      BrokenRule { place, rule: label_rule, found: size }
    }
  }
}

spec fn steps_to(side: Side, list: Str, breach: Breach) -> [Step] {
  if side.name_servers.find_where(it => is_name_breach(it, breach)) is some(index) {
    [:field("name_servers"), :item(index)]
  } else if side.addresses.find_where(it => is_name_breach(it.name, breach)) is some(index) {
    [:field(list), :item(index), :field("name")]
  } else if side.addresses.find_where(it => is_ttl_breach(it.ttl, breach)) is some(index) {
    [:field(list), :item(index), :field("ttl")]
  } else if breach is :bad_ttl(_) {
    [:field("ttl")]
  } else {
    [:field("zone")]
  }
}

proof fn side_without_breaches_fits(side: Side) {
  require every breach: Breach { not has_breach(side, breach) }
  claim side_fits(side.zone, side.ttl, side.name_servers, side.addresses)

  prove not has_breach(side, :bad_ttl(side.ttl))
  prove every it in side.addresses { not has_breach(side, :bad_ttl(it.ttl)) }

  name_without_breaches_fits(side, side.zone)
  prove every it in side.name_servers { name_fits(it) } by { name_without_breaches_fits(side, it) }
  prove every it in side.addresses { name_fits(it.name) } by {
    name_without_breaches_fits(side, it.name)
  }
}

proof fn name_without_breaches_fits(side: Side, name: Name) {
  require every breach: Breach {
    if is_name_breach(name, breach) { has_breach(side, breach) }
  }

  require every breach: Breach { not has_breach(side, breach) }
  claim name_fits(name)

  prove not has_breach(
    side,
    :long_name(name, name.labels.sum(label => label.size) + name.labels.size + 1),
  )

  if name.labels.find_where(label => label.size == 0 or label.size > 63) is some(first) {
    prove not has_breach(side, :bad_label(name, name.labels[first].size))
  }
}
