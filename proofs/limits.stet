// Lemmas about the problems that hold a conversion to DNS's own limits.

part of proved

// In a Parent or a Child, each breach is a broken field rule, so it isn't reported again.
proof fn nothing_is_beyond_a_limit(parent: Parent, child: Child) {
  claim every problem in check(parent, child) { problem.fault is not :beyond_limit(_) }

  if check(parent, child).first_where(it => it.fault is :beyond_limit(_)) is some(problem)
      and problem.fault is :beyond_limit(breach) {
    parent_reports_its_breach(parent, breach)
    child_reports_its_breach(child, breach)
  }
}

proof fn parent_reports_its_breach(parent: Parent, breach: Breach) {
  claim if has_breach(parent_side(parent), breach) {
    is_left_out(parent, check_fields(parent, "parent"), breach)
  }

  if has_breach(parent_side(parent), breach) {
    prove breach is :bad_ttl(_) or has_name_with(parent, breach)
    spec it = as_broken_rule(parent_side(parent), "parent", "glue", breach)
    prove is_due(parent, [], [:field("parent")], it)
    prove check_fields(parent, "parent")
        .count_of(Problem { place: it.place, fault: :broken_rule(it.rule, it.found) })
      == 1
  }
}

proof fn child_reports_its_breach(child: Child, breach: Breach) {
  claim if has_breach(child_side(child), breach) {
    is_left_out(child, check_fields(child, "child"), breach)
  }

  if has_breach(child_side(child), breach) {
    prove breach is :bad_ttl(_) or has_name_with(child, breach)
    spec it = as_broken_rule(child_side(child), "child", "addresses", breach)
    prove is_due(child, [], [:field("child")], it)
    prove check_fields(child, "child")
        .count_of(Problem { place: it.place, fault: :broken_rule(it.rule, it.found) })
      == 1
  }
}

// The field rule that one of a side's breaches breaks. `list` is its field for address records.
spec fn as_broken_rule(side: Side, root: Str, list: Str, breach: Breach) -> BrokenRule {
  steps = [Step.field(root)] + steps_to(side, list, breach)
  match breach {
    :long_name(_, size) => BrokenRule { place: Place { steps }, rule: name_rule, found: size }
    :bad_ttl(ttl) => BrokenRule { place: Place { steps }, rule: ttl_rule, found: ttl }
    :bad_label(name, size) => {
      index = name.labels.find_where(label => label.size == 0 or label.size > 63) else 0
      place = Place { steps: steps + [:field("labels"), :item(index)] }
      BrokenRule { place, rule: label_rule, found: size }
    }
  }
}

spec fn steps_to(side: Side, list: Str, breach: Breach) -> [Step] {
  if side.name_servers.find_where(it => is_name_breach(it, breach)) is some(index) {
    [:field("name_servers"), :item(index)]
  } else if side.addresses.find_where(it => is_name_breach(it.name, breach)) is some(index) {
    [:field(list), :item(index), :field("name")]
  } else if side.addresses.find_where(it => is_ttl_breach(it.ttl, breach)) is some(index) {
    [:field(list), :item(index), :field("ttl")]
  } else if breach is :bad_ttl(_) {
    [:field("ttl")]
  } else {
    [:field("zone")]
  }
}

proof fn side_without_breaches_fits(side: Side) {
  require every breach: Breach { not has_breach(side, breach) }
  claim side_fits(side.zone, side.ttl, side.name_servers, side.addresses)

  prove not has_breach(side, :bad_ttl(side.ttl))
  prove every it in side.addresses { not has_breach(side, :bad_ttl(it.ttl)) }

  name_without_breaches_fits(side, side.zone)
  prove every it in side.name_servers { name_fits(it) } by { name_without_breaches_fits(side, it) }
  prove every it in side.addresses { name_fits(it.name) } by {
    name_without_breaches_fits(side, it.name)
  }
}

proof fn name_without_breaches_fits(side: Side, name: Name) {
  require every breach: Breach {
    if is_name_breach(name, breach) { has_breach(side, breach) }
  }

  require every breach: Breach { not has_breach(side, breach) }
  claim name_fits(name)

  prove not has_breach(
    side,
    :long_name(name, name.labels.sum(label => label.size) + name.labels.size + 1),
  )

  if name.labels.find_where(label => label.size == 0 or label.size > 63) is some(first) {
    prove not has_breach(side, :bad_label(name, name.labels[first].size))
  }
}
