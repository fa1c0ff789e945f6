// What the claims mean by a broken rule. This follows one path and walks nothing, so it says which
// rules are due without regard to how walk.stet finds them.

part of fields

// Whether this is a rule that's broken in the value, which is at the end of `steps`.
pub spec fn is_due(value: any Checked, rules: [Rule], steps: [Step], it: BrokenRule) -> Bool {
  steps.is_prefix_of(it.place.steps)
    and Checked.measure_at(value, rules, it.place.steps[steps.size..], it.rule) == it.found
    and is_beyond(it.rule, it.found)
}

// These answer for `measure_at`.

spec fn measure_in_record<R: record of Checked>(record: R, path: [Step], rule: Rule) -> Int? {
  first = try path.first()
  for part in R {
    if step_to(part.name, part.index) == first {
      return Checked.measure_at(record[part], part.note else [], path[1..], rule)
    }
  }

  none
}

spec fn measure_in_variant<V: variant of Checked>(variant: V, path: [Step], rule: Rule) -> Int? {
  match variant {
    for case(values) => {
      if path.size < 2 or path[0] != :field(case.name) { return none }
      for part in case {
        if step_to(part.name, part.index) == path[1] {
          return Checked.measure_at(values[part], case.note else [], path[2..], rule)
        }
      }

      none
    }
  }
}

spec fn measure_in_wrapper<W: wrapper of Checked>(
  wrapper: W,
  rules: [Rule],
  path: [Step],
  rule: Rule,
) -> Int? {
  for part in W { return Checked.measure_at(wrapper[part], rules, path, rule) }
  none
}

spec fn measure_in_optional<T: Checked>(
  optional: T?,
  rules: [Rule],
  path: [Step],
  rule: Rule,
) -> Int? {
  Checked.measure_at(try optional, rules, path, rule)
}

spec fn measure_in_list<T: Checked>(
  list: List<T>,
  rules: [Rule],
  path: [Step],
  rule: Rule,
) -> Int? {
  if path.first() is some(:item(index)) and 0 <= index < list.size {
    Checked.measure_at(list[index], rules.filter(it => it.unit != :items), path[1..], rule)
  } else {
    measure_here(rules, path, rule, :items, list.size)
  }
}

spec fn measure_in_name(name: Name, rules: [Rule], path: [Step], rule: Rule) -> Int? {
  if path is [:field("labels"), :item(index)] and 0 <= index < name.labels.size {
    if rule == label_rule { name.labels[index].size } else { none }
  } else {
    size = name.labels.sum(label => label.size) + name.labels.size + 1
    measure_here([name_rule] + rules, path, rule, :bytes, size)
  }
}

spec fn measure_in_text(text: Text, rules: [Rule], path: [Step], rule: Rule) -> Int? {
  measure_here(rules, path, rule, :bytes, text.size)
    else measure_here(rules, path, rule, :characters, text.char_count())
}

// The measure of a value that has no parts to go into.
spec fn measure_here(rules: [Rule], path: [Step], rule: Rule, unit: Unit, size: Int) -> Int? {
  if path.size == 0 and rules.has(rule) and rule.unit == unit { size } else { none }
}

// The walk and `measure_at` both read an integer by `as_int`, so a slip there would change both.
pub proof fn as_int_changes_no_number(a: Int, b: i32, c: u32, d: u16, e: u8) {
  claim Integer.as_int(a) == a, Integer.as_int(b) == b, Integer.as_int(c) == c
  claim Integer.as_int(d) == d, Integer.as_int(e) == e
}
