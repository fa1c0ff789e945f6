// Goes through a record of any type. That's needed for four jobs, which have files in fields/:
//
// - walk.stet finds the rules that a record breaks. declared_rules.stet reads those rules from its
//   type, and rules_due.stet says for the claims which are broken.
// - named_lists.stet finds a list that the record names.
// - search.stet searches an item of that list for a name or a DS.
// - breaches.stet collects the breaches of the record's Names.
//
// The jobs have to share one trait, since only a record's line for `Checked` says which fields are
// skipped or may be read. And Stet has a type give all of a trait's members in one place. So this
// file lists, for each kind of type, which function does each job.

part fields/breaches, fields/declared_rules, fields/named_lists, fields/rules_due
part fields/search, fields/walk

import addr { Addr }
import time
import type_parts { Optional, Refused, Unit }
import ./dnssec { DnsKey, Ds }
import ./limits { Breach, label_rule, name_breaches, name_rule }
import ./names { Name }
import ./places { Place, Step }
import ./rules { Rule, broken_by, is_beyond }

// A type whose rules can be checked. A record declares them in its line for this trait:
//
//     Entry is Checked {
//       may read
//       ttl as [Rule.number(min: 300, max: 86_400)]
//     }
pub trait Checked reads {
  note [Rule]

  else "If the field has no rules to check, `skip` it in its record's line."

  // What a rule on a field of this type can limit.
  internal const units: [Unit] = []

  // The same for the field that these steps lead to, or none if there's no such field.
  internal units_at(path: [Step]) -> List<Unit>? uses nothing {
    if path.is_empty() { copy Self.units } else { none }
  }

  // How many items the list has that these steps lead to. One that's absent has none.
  internal size_at(self, _path: [Step]) -> Int uses nothing { 0 }

  // Whether that list has an item at this index which holds the subject.
  internal item_holds(self, _path: [Step], _index: Int, _subject: Subject) -> Bool uses nothing {
    false
  }

  // Whether the value, or any part of it that's checked, is the subject or a text that reads as it.
  internal holds(self, _subject: Subject) -> Bool uses nothing { false }

  // The breaches of each Name that's checked in the value. `inspect` reports those as broken rules.
  internal breaches_in_names(self) -> List<Breach> uses nothing { [] }

  // What a rule measures at the end of this path, or none if the rule doesn't apply there. `rules`
  // are those of the field that holds this value.
  internal spec measure_at(self, _rules: [Rule], _path: [Step], _rule: Rule) -> Int? { none }

  // Checks the value against the rules of the field that holds it, and then checks its parts.
  //
  // What it does is claimed by `Walk.enter`. Don't claim it here: every user's release would then
  // have to prove it for their own records, and that fails on one with many fields.
  internal inspect(self, rules: [Rule], edit walk: Walk) uses nothing
}

// The step that leads into a part. A tuple's parts have no names, and nor do most cases' values.
fn step_to(name: Str, index: Int) -> Step {
  :field(if name == "" { "{index}" } else { name })
}

every record of Checked is Checked {
  fn units_at(path: [Step]) -> List<Unit>? { units_in_record<Self>(path) }

  fn size_at(self, path: [Step]) -> Int { size_in_record(self, path) }

  fn item_holds(self, path: [Step], index: Int, subject: Subject) -> Bool {
    item_in_record_holds(self, path, index, subject)
  }

  fn holds(self, subject: Subject) -> Bool { record_holds(self, subject) }

  fn breaches_in_names(self) -> List<Breach> { breaches_in_record(self) }

  spec fn measure_at(self, _rules: [Rule], path: [Step], rule: Rule) -> Int? {
    measure_in_record(self, path, rule)
  }

  fn inspect(self, _rules: [Rule], edit walk: Walk) {
    claim adds_what_is_due(self, [], old walk, walk)

    inspect_record(self, edit walk)
  }
}

every variant of Checked is Checked {
  fn holds(self, subject: Subject) -> Bool { variant_holds(self, subject) }

  fn breaches_in_names(self) -> List<Breach> { breaches_in_variant(self) }

  spec fn measure_at(self, _rules: [Rule], path: [Step], rule: Rule) -> Int? {
    measure_in_variant(self, path, rule)
  }

  fn inspect(self, _rules: [Rule], edit walk: Walk) { inspect_variant(self, edit walk) }
}

// A wrapper is a refined or distinct type, a Box or a Frozen.
every wrapper of Checked is Checked {
  units = units_beneath<Self>()

  fn units_at(path: [Step]) -> List<Unit>? { units_in_wrapper<Self>(path) }

  fn size_at(self, path: [Step]) -> Int { size_in_wrapper(self, path) }

  fn item_holds(self, path: [Step], index: Int, subject: Subject) -> Bool {
    item_in_wrapper_holds(self, path, index, subject)
  }

  fn holds(self, subject: Subject) -> Bool { wrapper_holds(self, subject) }

  fn breaches_in_names(self) -> List<Breach> { breaches_in_wrapper(self) }

  spec fn measure_at(self, rules: [Rule], path: [Step], rule: Rule) -> Int? {
    measure_in_wrapper(self, rules, path, rule)
  }

  fn inspect(self, rules: [Rule], edit walk: Walk) { inspect_wrapper(self, rules, edit walk) }
}

Optional<T: Checked> is Checked {
  units = T.units

  fn units_at(path: [Step]) -> List<Unit>? { T.units_at(path) }

  fn size_at(self, path: [Step]) -> Int { size_in_optional(self, path) }

  fn item_holds(self, path: [Step], index: Int, subject: Subject) -> Bool {
    item_in_optional_holds(self, path, index, subject)
  }

  fn holds(self, subject: Subject) -> Bool { optional_holds(self, subject) }

  fn breaches_in_names(self) -> List<Breach> { breaches_in_optional(self) }

  spec fn measure_at(self, rules: [Rule], path: [Step], rule: Rule) -> Int? {
    measure_in_optional(self, rules, path, rule)
  }

  fn inspect(self, rules: [Rule], edit walk: Walk) { inspect_optional(self, rules, edit walk) }
}

List<T: Checked> is Checked {
  units = [Unit.items].list() + T.units

  fn size_at(self, _path: [Step]) -> Int { @size }

  fn item_holds(self, _path: [Step], index: Int, subject: Subject) -> Bool {
    item_in_list_holds(self, index, subject)
  }

  fn holds(self, subject: Subject) -> Bool { list_holds(self, subject) }

  fn breaches_in_names(self) -> List<Breach> { breaches_in_list(self) }

  spec fn measure_at(self, rules: [Rule], path: [Step], rule: Rule) -> Int? {
    measure_in_list(self, rules, path, rule)
  }

  fn inspect(self, rules: [Rule], edit walk: Walk) {
    // Without a claim here, the walk would have to be proved for items of a type that isn't known.
    claim adds_what_is_due(self, rules, old walk, walk)

    inspect_list(self, rules, edit walk)
  }
}

Name is Checked {
  units = [:bytes]

  fn holds(self, subject: Subject) -> Bool { name_holds(self, subject) }

  fn breaches_in_names(self) -> List<Breach> { name_breaches(self) }

  spec fn measure_at(self, rules: [Rule], path: [Step], rule: Rule) -> Int? {
    measure_in_name(self, rules, path, rule)
  }

  fn inspect(self, rules: [Rule], edit walk: Walk) { inspect_name(self, rules, edit walk) }
}

Text is Checked {
  units = [:bytes, :characters]

  fn holds(self, subject: Subject) -> Bool { text_holds(self, subject) }

  spec fn measure_at(self, rules: [Rule], path: [Step], rule: Rule) -> Int? {
    measure_in_text(self, rules, path, rule)
  }

  fn inspect(self, rules: [Rule], edit walk: Walk) { inspect_text(self, rules, edit walk) }
}

// The integer types that a rule can limit. A line is for just one type, so each has to have its
// own.
trait Integer { as_int(self) -> Int uses nothing }

Int is Integer {
  fn as_int(self) -> Int { self }
}

i32 is Integer {
  fn as_int(self) -> Int { self }
}

u32 is Integer {
  fn as_int(self) -> Int { self }
}

u16 is Integer {
  fn as_int(self) -> Int { self }
}

u8 is Integer {
  fn as_int(self) -> Int { self }
}

every Integer is Checked {
  units = [:number]

  spec fn measure_at(self, rules: [Rule], path: [Step], rule: Rule) -> Int? {
    measure_here(rules, path, rule, :number, Integer.as_int(self))
  }

  fn inspect(self, rules: [Rule], edit walk: Walk) {
    walk.measure(rules, :number, Integer.as_int(self))
  }
}

// No rule applies to these, but a record may hold them. Each needs a line of its own too.
Ds is Checked {
  fn holds(self, subject: Subject) -> Bool { ds_holds(self, subject) }

  fn inspect(self, _rules: [Rule], edit _walk: Walk) {}
}

DnsKey is Checked {
  fn inspect(self, _rules: [Rule], edit _walk: Walk) {}
}

Addr is Checked {
  fn inspect(self, _rules: [Rule], edit _walk: Walk) {}
}

Bool is Checked {
  fn inspect(self, _rules: [Rule], edit _walk: Walk) {}
}

Moment is Checked {
  fn inspect(self, _rules: [Rule], edit _walk: Walk) {}
}

time.Date is Checked {
  fn inspect(self, _rules: [Rule], edit _walk: Walk) {}
}
