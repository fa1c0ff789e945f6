// Reads the rules that a type declares. That's done as the program is built, which stops if a rule
// doesn't suit its field. Such a rule would never be checked, or would always be broken.

part of fields

const field_rules<R: record of Checked>: List<List<Rule>> = suitable_field_rules<R>()

fn suitable_field_rules<R: record of Checked>() -> List<List<Rule>> fails Refused {
  var by_field = List<List<Rule>>()
  for part<F> in R {
    rules = part.note else []
    refuse_unsuitable(rules, F.units, part.name, part.place)
    by_field.push(copy rules)
  }

  by_field
}

const case_rules<V: variant of Checked>: List<List<Rule>> = suitable_case_rules<V>()

fn suitable_case_rules<V: variant of Checked>() -> List<List<Rule>> fails Refused {
  var by_case = List<List<Rule>>()
  for case in V {
    var units = List<Unit>()
    for _<F> in case { units.extend(F.units) }
    rules = case.note else []
    refuse_unsuitable(rules, units, case.name, case.place)
    by_case.push(copy rules)
  }

  by_case
}

fn refuse_unsuitable(rules: [Rule], units: [Unit], name: Str, at: type_parts.Place) fails Refused {
  if rules.first_where(rule => not units.has(rule.unit)) is some(rule) {
    fail Refused { message: "Rule.{rule.unit} can't be checked on the type of `{name}`.", at }
  }

  if rules.first_where(rule => not rule.can_be_kept()) is some(rule) {
    fail Refused {
      message: "No value of `{name}` can keep its Rule.{rule.unit}. Check its min and max.",
      at,
    }
  }
}

fn units_beneath<W: wrapper of Checked>() -> List<Unit> {
  var units = List<Unit>()
  for _<F> in W { units.extend(F.units) }
  units
}
