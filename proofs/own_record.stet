// The walk is proved for each type that's checked. This record has every kind of field, so that the
// proof covers the code for each kind.

part of proved

pub type KeyTag = u16 where it > 0
pub type Seconds = distinct Int
pub type Refresh = inherited | fixed(u32) | between(low: i32, high: Seconds)

pub data Sample {
  owner: Text,
  algorithm: u8?,
  key_tag: KeyTag,
  refresh: Refresh,
  ports: List<List<Int>>,
  alias: Box<Name>,
  contact: (Bool, Addr),
  dates: Frozen<(Moment, time.Date)>,
  below: List<Sample>,
}

Refresh is Checked {
  fixed as [Rule.number(max: 60)]
  between as [Rule.number(min: 0)]
}

Sample is Checked {
  owner as [Rule.bytes(max: 8), Rule.characters(min: 2), Rule.bytes(max: 8)]
  algorithm as [Rule.number(min: 8)]
  key_tag as [Rule.number(max: 9)]
  ports as [Rule.items(max: 2), Rule.number(min: 1)]
  alias as [Rule.bytes(max: 255), Rule.bytes(max: 100)]
}

// Each rule that's broken anywhere in the record is reported once, and nothing else is.
pub proof fn every_kind_of_field_is_reported_once(
  sample: Sample,
  root: Str,
  place: Place,
  rule: Rule,
  found: Int,
) {
  claim check_fields(sample, root).count_of(Problem { place, fault: :broken_rule(rule, found) })
    == Int(is_due(sample, [], [:field(root)], BrokenRule { place, rule, found }))
}

// No rule is reported twice at one place, even with different measures, and none that holds is
// reported at all.
pub proof fn no_rule_is_repeated_or_made_up(
  sample: Sample,
  place: Place,
  rule: Rule,
  found: Int,
  other: Int,
) {
  spec problems = check_fields(sample, "it")
  spec times = problems.count_of(Problem { place, fault: :broken_rule(rule, found) })

  claim times <= if rule.allows(found) { 0 } else { 1 }
  claim if times > 0 and other != found {
    problems.count_of(Problem { place, fault: :broken_rule(rule, other) }) == 0
  }
}

// A broken rule is found through a list, a variant and a wrapper, below the record's own type.
pub proof fn a_deep_rule_is_not_lost(sample: Sample, i: Int, low: i32, high: Seconds) {
  require 0 <= i < sample.below.size
  require sample.below[i].refresh == :between(low, high), Int(high) < 0

  spec place = Place {
    steps: [
      :field("it"),
      :field("below"),
      :item(i),
      :field("refresh"),
      :field("between"),
      :field("high"),
    ],
  }

  spec rule = Rule.number(min: 0)

  claim check_fields(sample, "it").count_of(Problem { place, fault: :broken_rule(rule, Int(high)) })
    == 1

  every_kind_of_field_is_reported_once(sample, "it", place, rule, Int(high))
}

// The first law takes each Rule from the code that makes it. So this says that a rule has the unit
// and the limits that it was declared with.
pub proof fn a_rule_is_as_it_was_declared(min: Int?, max: Int?) {
  claim Rule.number(min: min, max: max) == Rule { unit: :number, min, max }
  claim Rule.bytes(min: min, max: max) == Rule { unit: :bytes, min, max }
  claim Rule.characters(min: min, max: max) == Rule { unit: :characters, min, max }
  claim Rule.items(min: min, max: max) == Rule { unit: :items, min, max }

  // A limit that's left out is no limit.
  claim every rule in [Rule.number(), Rule.bytes(), Rule.characters(), Rule.items()] {
    rule.min is none and rule.max is none
  }
}

// It takes the names of places from the code too. A value that has no name goes by its position.
pub proof fn an_unnamed_value_is_at_its_position(sample: Sample, seconds: u32) {
  require sample.refresh == :fixed(seconds), seconds > 60

  spec place = Place { steps: [:field("it"), :field("refresh"), :field("fixed"), :field("0")] }
  spec rule = Rule.number(max: 60)

  claim check_fields(sample, "it").count_of(Problem { place, fault: :broken_rule(rule, seconds) })
    == 1

  every_kind_of_field_is_reported_once(sample, "it", place, rule, seconds)
}
