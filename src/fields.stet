// Goes through any record, and checks the rules that are declared on its fields.

part fields/breaches, fields/named_lists, fields/search

import addr { Addr }
import time
import type_parts { Optional, Refused, Unit }
import ./dnssec { DnsKey, Ds }
import ./limits { Breach, label_rule, name_breaches, name_rule }
import ./names { Name }
import ./places { Place, Step }
import ./rules { Rule, broken_by, is_beyond }

// A type whose rules can be checked. A record declares them in its line for this trait:
//
//     Entry is Checked {
//       may read
//       ttl as [Rule.number(min: 300, max: 86_400)]
//     }
pub trait Checked reads {
  note [Rule]

  else "If the field has no rules to check, `skip` it in its record's line."

  // What a rule on a field of this type can limit.
  internal const units: [Unit] = []

  // The same for the field that these steps lead to, or none if there's no such field.
  internal units_at(path: [Step]) -> List<Unit>? uses nothing {
    if path.is_empty() { copy Self.units } else { none }
  }

  // How many items the list has that these steps lead to. One that's absent has none.
  internal size_at(self, _path: [Step]) -> Int uses nothing { 0 }

  // Whether that list has an item at this index which holds the subject.
  internal item_holds(self, _path: [Step], _index: Int, _subject: Subject) -> Bool uses nothing {
    false
  }

  // Whether the value, or any part of it that's checked, is the subject or a text that reads as it.
  internal holds(self, _subject: Subject) -> Bool uses nothing { false }

  // The breaches of each Name that's checked in the value. `inspect` reports those as broken rules.
  internal breaches_in_names(self) -> List<Breach> uses nothing { [] }

  // What a rule measures at the end of this path, or none if the rule doesn't apply there. `rules`
  // are those of the field that holds this value. This follows one path and walks nothing, so it
  // says which rules are due without regard to how they're found.
  internal spec measure_at(self, _rules: [Rule], _path: [Step], _rule: Rule) -> Int? { none }

  // Checks the value against the rules of the field that holds it, and then checks its parts.
  //
  // What it does is claimed by `Walk.enter`. Don't claim it here: every user's release would then
  // have to prove it for their own records, and that fails on one with many fields.
  internal inspect(self, rules: [Rule], edit walk: Walk) uses nothing
}

// The walk has gained each rule that's broken in the value, once, and is back where it was.
spec fn adds_what_is_due(value: any Checked, rules: [Rule], before: Walk, after: Walk) -> Bool {
  after.steps == before.steps and every it: BrokenRule {
    after.broken.count_of(it)
      == before.broken.count_of(it) + Int(is_due(value, rules, before.steps, it))
  }
}

// Whether this is a rule that's broken in the value, which is at the end of `steps`.
pub spec fn is_due(value: any Checked, rules: [Rule], steps: [Step], it: BrokenRule) -> Bool {
  steps.is_prefix_of(it.place.steps)
    and Checked.measure_at(value, rules, it.place.steps[steps.size..], it.rule) == it.found
    and is_beyond(it.rule, it.found)
}

// Whether the place's step at this depth goes into an item that a loop hasn't finished yet.
spec fn is_in_later_item(place: Place, depth: Int, done: Int) -> Bool {
  place.steps.get(depth) is some(:item(index)) and index >= done
}

// The measure of a value that has no parts to go into.
spec fn measure_here(rules: [Rule], path: [Step], rule: Rule, unit: Unit, size: Int) -> Int? {
  if path.size == 0 and rules.has(rule) and rule.unit == unit { size } else { none }
}

pub data BrokenRule { place: Place, rule: Rule, found: Int }

// Returns each rule that the record breaks, in the order of its fields. Places begin with `root`.
pub fn broken_rules(record: any Checked, root: Str) -> List<BrokenRule> {
  var walk = Walk { steps: [:field(root)], broken: [] }

  // This doesn't use `enter`, whose claim can't be proved for a type that isn't known.
  Checked.inspect(record, [], edit walk)
  walk.broken
}

// Holds the path to the value that's being checked, and what has been found so far.
pub type Walk { steps: List<Step>, broken: List<BrokenRule> }

fn Walk.enter(edit self, take step: Step, value: any Checked, rules: [Rule]) {
  claim @steps == old @steps
  claim every it: BrokenRule {
    @broken.count_of(it)
      == (old @broken).count_of(it) + Int(is_due(value, rules, old @steps + [old step], it))
  }

  @steps.push(step)
  Checked.inspect(value, rules, edit self)
  _ = @steps.pop()
}

fn Walk.measure(edit self, rules: [Rule], unit: Unit, found: Int) {
  claim @steps == old @steps
  claim every it: BrokenRule {
    @broken.count_of(it)
      == (old @broken).count_of(it) + Int(
        it.place.steps == @steps
          and rules.has(it.rule)
          and it.rule.unit == unit
          and it.found == found
          and is_beyond(it.rule, found)
      )
  }

  for rule in broken_by(rules, unit, found) {
    @broken.push(BrokenRule { place: Place { steps: @steps }, rule, found })
  }
}

every record of Checked is Checked {
  fn units_at(path: [Step]) -> List<Unit>? { units_in_record<Self>(path) }

  fn size_at(self, path: [Step]) -> Int { size_in_record(self, path) }

  fn item_holds(self, path: [Step], index: Int, subject: Subject) -> Bool {
    item_in_record_holds(self, path, index, subject)
  }

  fn holds(self, subject: Subject) -> Bool { record_holds(self, subject) }

  fn breaches_in_names(self) -> List<Breach> { breaches_in_record(self) }

  spec fn measure_at(self, _rules: [Rule], path: [Step], rule: Rule) -> Int? {
    first = try path.first()
    for part in Self {
      if step_to(part.name, part.index) == first {
        return Checked.measure_at(self[part], part.note else [], path[1..], rule)
      }
    }

    none
  }

  fn inspect(self, _rules: [Rule], edit walk: Walk) {
    claim adds_what_is_due(self, [], old walk, walk)

    for part in Self {
      walk.enter(step_to(part.name, part.index), self[part], field_rules<Self>[part.index])
    }
  }
}

// This is worked out as the program is built, which stops if a rule doesn't suit its field. Such a
// rule would never be checked, or would always be broken.
const field_rules<R: record of Checked>: List<List<Rule>> = suitable_field_rules<R>()

fn suitable_field_rules<R: record of Checked>() -> List<List<Rule>> fails Refused {
  var by_field = List<List<Rule>>()
  for part<F> in R {
    rules = part.note else []
    refuse_unsuitable(rules, F.units, part.name, part.place)
    by_field.push(copy rules)
  }

  by_field
}

// A rule on a case is for the values that it holds.
every variant of Checked is Checked {
  fn holds(self, subject: Subject) -> Bool { variant_holds(self, subject) }

  fn breaches_in_names(self) -> List<Breach> { breaches_in_variant(self) }

  spec fn measure_at(self, _rules: [Rule], path: [Step], rule: Rule) -> Int? {
    match self {
      for case(values) => {
        if path.size < 2 or path[0] != :field(case.name) { return none }
        for part in case {
          if step_to(part.name, part.index) == path[1] {
            return Checked.measure_at(values[part], case.note else [], path[2..], rule)
          }
        }

        none
      }
    }
  }

  fn inspect(self, _rules: [Rule], edit walk: Walk) {
    match self {
      for case(values) => {
        walk.steps.push(:field(case.name))
        for part in case {
          walk.enter(step_to(part.name, part.index), values[part], case_rules<Self>[case.index])
        }

        _ = walk.steps.pop()
      }
    }
  }
}

const case_rules<V: variant of Checked>: List<List<Rule>> = suitable_case_rules<V>()

fn suitable_case_rules<V: variant of Checked>() -> List<List<Rule>> fails Refused {
  var by_case = List<List<Rule>>()
  for case in V {
    var units = List<Unit>()
    for _<F> in case { units.extend(F.units) }
    rules = case.note else []
    refuse_unsuitable(rules, units, case.name, case.place)
    by_case.push(copy rules)
  }

  by_case
}

fn refuse_unsuitable(rules: [Rule], units: [Unit], name: Str, at: type_parts.Place) fails Refused {
  if rules.first_where(rule => not units.has(rule.unit)) is some(rule) {
    fail Refused { message: "Rule.{rule.unit} can't be checked on the type of `{name}`.", at }
  }

  if rules.first_where(rule => not rule.can_be_kept()) is some(rule) {
    fail Refused {
      message: "No value of `{name}` can keep its Rule.{rule.unit}. Check its min and max.",
      at,
    }
  }
}

// A tuple's parts have no names, and nor do most cases' values.
fn step_to(name: Str, index: Int) -> Step {
  :field(if name == "" { "{index}" } else { name })
}

// A refined or distinct type is checked as the type beneath it. Its own `where` always holds.
every wrapper of Checked is Checked {
  units = units_beneath<Self>()

  fn units_at(path: [Step]) -> List<Unit>? { units_in_wrapper<Self>(path) }

  fn size_at(self, path: [Step]) -> Int { size_in_wrapper(self, path) }

  fn item_holds(self, path: [Step], index: Int, subject: Subject) -> Bool {
    item_in_wrapper_holds(self, path, index, subject)
  }

  fn holds(self, subject: Subject) -> Bool { wrapper_holds(self, subject) }

  fn breaches_in_names(self) -> List<Breach> { breaches_in_wrapper(self) }

  spec fn measure_at(self, rules: [Rule], path: [Step], rule: Rule) -> Int? {
    for part in Self { return Checked.measure_at(self[part], rules, path, rule) }
    none
  }

  fn inspect(self, rules: [Rule], edit walk: Walk) {
    for part in Self { Checked.inspect(self[part], rules, edit walk) }
  }
}

fn units_beneath<W: wrapper of Checked>() -> List<Unit> {
  var units = List<Unit>()
  for _<F> in W { units.extend(F.units) }
  units
}

// A value that's absent breaks no rule.
Optional<T: Checked> is Checked {
  units = T.units

  fn units_at(path: [Step]) -> List<Unit>? { T.units_at(path) }

  fn size_at(self, path: [Step]) -> Int { size_in_optional(self, path) }

  fn item_holds(self, path: [Step], index: Int, subject: Subject) -> Bool {
    item_in_optional_holds(self, path, index, subject)
  }

  fn holds(self, subject: Subject) -> Bool { optional_holds(self, subject) }

  fn breaches_in_names(self) -> List<Breach> { breaches_in_optional(self) }

  spec fn measure_at(self, rules: [Rule], path: [Step], rule: Rule) -> Int? {
    Checked.measure_at(try self, rules, path, rule)
  }

  fn inspect(self, rules: [Rule], edit walk: Walk) {
    if self is some(value) { Checked.inspect(value, rules, edit walk) }
  }
}

// A list answers for rules about items, and leaves the others to each of its items.
List<T: Checked> is Checked {
  units = [Unit.items].list() + T.units

  fn size_at(self, _path: [Step]) -> Int { @size }

  fn item_holds(self, _path: [Step], index: Int, subject: Subject) -> Bool {
    item_in_list_holds(self, index, subject)
  }

  fn holds(self, subject: Subject) -> Bool { list_holds(self, subject) }

  fn breaches_in_names(self) -> List<Breach> { breaches_in_list(self) }

  spec fn measure_at(self, rules: [Rule], path: [Step], rule: Rule) -> Int? {
    if path.first() is some(:item(index)) and 0 <= index < @size {
      Checked.measure_at(self[index], rules.filter(it => it.unit != :items), path[1..], rule)
    } else {
      measure_here(rules, path, rule, :items, @size)
    }
  }

  fn inspect(self, rules: [Rule], edit walk: Walk) {
    claim adds_what_is_due(self, rules, old walk, walk)

    walk.measure(rules, :items, @size)
    item_rules = rules.filter(rule => rule.unit != :items)
    for index, item in self {
      invariant every it: BrokenRule {
        walk.broken.count_of(it)
          == (old walk.broken).count_of(it) + Int(
            is_due(self, rules, walk.steps, it)
              and not is_in_later_item(it.place, walk.steps.size, index)
          )
      }

      walk.enter(:item(index), item, item_rules)
    }
  }
}

// DNS's limits on a name and its labels are rules of every Name, wherever it is.
Name is Checked {
  units = [:bytes]

  fn holds(self, subject: Subject) -> Bool { name_holds(self, subject) }

  fn breaches_in_names(self) -> List<Breach> { name_breaches(self) }

  spec fn measure_at(self, rules: [Rule], path: [Step], rule: Rule) -> Int? {
    if path is [:field("labels"), :item(index)] and 0 <= index < @labels.size {
      if rule == label_rule { @labels[index].size } else { none }
    } else {
      size = @labels.sum(label => label.size) + @labels.size + 1
      measure_here([name_rule] + rules, path, rule, :bytes, size)
    }
  }

  fn inspect(self, rules: [Rule], edit walk: Walk) {
    claim adds_what_is_due(self, rules, old walk, walk)

    walk.measure([name_rule].list() + rules, :bytes, @wire_size())
    for index, label in @labels {
      invariant every it: BrokenRule {
        walk.broken.count_of(it)
          == (old walk.broken).count_of(it) + Int(
            is_due(self, rules, walk.steps, it)
              and not is_in_later_item(it.place, walk.steps.size + 1, index)
          )
      }

      // Nearly every label is sound, and spelling out its place would take longer than checking it.
      if label_rule.allows(label.size) { continue }
      walk.steps.extend([:field("labels"), :item(index)])
      walk.measure([label_rule], :bytes, label.size)
      walk.steps.truncate(walk.steps.size - 2)
    }
  }
}

Text is Checked {
  units = [:bytes, :characters]

  fn holds(self, subject: Subject) -> Bool { text_holds(self, subject) }

  spec fn measure_at(self, rules: [Rule], path: [Step], rule: Rule) -> Int? {
    measure_here(rules, path, rule, :bytes, @size)
      else measure_here(rules, path, rule, :characters, @char_count())
  }

  fn inspect(self, rules: [Rule], edit walk: Walk) {
    walk.measure(rules, :bytes, @size)
    walk.measure(rules, :characters, @char_count())
  }
}

// The integer types that a rule can limit. A u64 may not fit in the Int that a problem holds.
trait Integer { as_int(self) -> Int uses nothing }

Int is Integer {
  fn as_int(self) -> Int { self }
}

i32 is Integer {
  fn as_int(self) -> Int { self }
}

u32 is Integer {
  fn as_int(self) -> Int { self }
}

u16 is Integer {
  fn as_int(self) -> Int { self }
}

u8 is Integer {
  fn as_int(self) -> Int { self }
}

every Integer is Checked {
  units = [:number]

  spec fn measure_at(self, rules: [Rule], path: [Step], rule: Rule) -> Int? {
    measure_here(rules, path, rule, :number, Integer.as_int(self))
  }

  fn inspect(self, rules: [Rule], edit walk: Walk) {
    walk.measure(rules, :number, Integer.as_int(self))
  }
}

// No rule applies to these, but a record may hold them.
Ds is Checked {
  fn holds(self, subject: Subject) -> Bool { ds_holds(self, subject) }

  fn inspect(self, _rules: [Rule], edit _walk: Walk) {}
}

DnsKey is Checked {
  fn inspect(self, _rules: [Rule], edit _walk: Walk) {}
}

Addr is Checked {
  fn inspect(self, _rules: [Rule], edit _walk: Walk) {}
}

Bool is Checked {
  fn inspect(self, _rules: [Rule], edit _walk: Walk) {}
}

Moment is Checked {
  fn inspect(self, _rules: [Rule], edit _walk: Walk) {}
}

time.Date is Checked {
  fn inspect(self, _rules: [Rule], edit _walk: Walk) {}
}
