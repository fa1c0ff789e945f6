// Each broken field rule is reported once, and no other.

part of proved

// Each broken field rule is reported once, at its place and with what was found there, and a rule
// that holds is never reported.
pub proof fn each_broken_rule_is_reported_once(
  parent: Parent,
  child: Child,
  place: Place,
  rule: Rule,
  found: Int,
) {
  claim check(parent, child).count_of(Problem { place, fault: :broken_rule(rule, found) })
    == Int(breaks(parent, child, place.steps, rule, found))

  spec it = BrokenRule { place, rule, found }
  prove is_due(parent, [], [:field("parent")], it)
    == (place.steps.first() == :field("parent") and breaks(parent, child, place.steps, rule, found))
  prove is_due(child, [], [:field("child")], it)
    == (place.steps.first() == :field("child") and breaks(parent, child, place.steps, rule, found))
}

// The broken rules are those of the records themselves. They come first, the parent's before the
// child's.
pub proof fn own_records_keep_their_broken_rules<P: ParentRecord, C: ChildRecord>(
  parent: P,
  child: C,
) {
  claim if check(parent, child) returns problems
      and check_fields(parent, "parent") returns in_parent
      and check_fields(child, "child") returns in_child {
    (in_parent + in_child).is_prefix_of(problems)
      and every problem in problems[in_parent.size + in_child.size..] {
        problem.fault is not :broken_rule(_, _)
      }
  }
}

// Definitions

// The rules of the package's own records, with their limits written out.
spec fn breaks(parent: Parent, child: Child, steps: [Step], rule: Rule, found: Int) -> Bool {
  match steps {
    [:field("parent"), :field("zone"), ..] => name_breaks(parent.zone, steps[2..], rule, found)
    [:field("child"), :field("zone"), ..] => name_breaks(child.zone, steps[2..], rule, found)
    [:field("parent"), :field("ttl")] => ttl_breaks(parent.ttl, rule, found)
    [:field("child"), :field("ttl")] => ttl_breaks(child.ttl, rule, found)
    [:field("parent"), :field("name_servers"), :item(i), ..] =>
      parent.name_servers.get(i) is some(name) and name_breaks(name, steps[3..], rule, found)
    [:field("child"), :field("name_servers"), :item(i), ..] =>
      child.name_servers.get(i) is some(name) and name_breaks(name, steps[3..], rule, found)
    [:field("parent"), :field("glue"), :item(i), ..] =>
      parent.glue.get(i) is some(record) and record_breaks(record, steps[3..], rule, found)
    [:field("child"), :field("addresses"), :item(i), ..] =>
      child.addresses.get(i) is some(record) and record_breaks(record, steps[3..], rule, found)
    else => false
  }
}

spec fn record_breaks(record: AddressRecord, steps: [Step], rule: Rule, found: Int) -> Bool {
  match steps {
    [:field("name"), ..] => name_breaks(record.name, steps[1..], rule, found)
    [:field("ttl")] => ttl_breaks(record.ttl, rule, found)
    else => false
  }
}

spec fn name_breaks(name: Name, steps: [Step], rule: Rule, found: Int) -> Bool {
  match steps {
    [] => rule == Rule { unit: :bytes, min: none, max: 255 }
      and found == name.labels.sum(label => label.size) + name.labels.size + 1
      and found > 255
    [:field("labels"), :item(i)] => rule == Rule { unit: :bytes, min: 1, max: 63 }
      and name.labels.get(i) is some(label)
      and found == label.size
      and (found == 0 or found > 63)
    else => false
  }
}

spec fn ttl_breaks(ttl: Int, rule: Rule, found: Int) -> Bool {
  rule == Rule { unit: :number, min: 0, max: 2_147_483_647 }
    and found == ttl
    and (ttl < 0 or ttl >= 1 << 31)
}

// Laws about a sample record. The walk is proved for each type that's checked, and this one has
// every kind of field, so that the proof covers the code for each kind.

pub type KeyTag = u16 where it > 0
pub type Seconds = distinct Int
pub type Refresh = inherited | fixed(u32) | between(low: i32, high: Seconds)

pub data Sample {
  owner: Text,
  algorithm: u8?,
  key_tag: KeyTag,
  refresh: Refresh,
  ports: List<List<Int>>,
  alias: Box<Name>,
  contact: (Bool, Addr),
  dates: Frozen<(Moment, time.Date)>,
  below: List<Sample>,
}

Refresh is Checked {
  fixed as [Rule.number(max: 60)]
  between as [Rule.number(min: 0)]
}

Sample is Checked {
  owner as [Rule.bytes(max: 8), Rule.characters(min: 2), Rule.bytes(max: 8)]
  algorithm as [Rule.number(min: 8)]
  key_tag as [Rule.number(max: 9)]
  ports as [Rule.items(max: 2), Rule.number(min: 1)]
  alias as [Rule.bytes(max: 255), Rule.bytes(max: 100)]
}

// Each rule that's broken anywhere in the record is reported once, and nothing else is.
pub proof fn every_kind_of_field_is_reported_once(
  sample: Sample,
  root: Str,
  place: Place,
  rule: Rule,
  found: Int,
) {
  claim check_fields(sample, root).count_of(Problem { place, fault: :broken_rule(rule, found) })
    == Int(is_due(sample, [], [:field(root)], BrokenRule { place, rule, found }))
}

// No rule is reported twice at one place, even with different measures, and none that holds is
// reported at all.
pub proof fn no_rule_is_repeated_or_made_up(
  sample: Sample,
  place: Place,
  rule: Rule,
  found: Int,
  other: Int,
) {
  spec problems = check_fields(sample, "it")
  spec times = problems.count_of(Problem { place, fault: :broken_rule(rule, found) })

  claim times <= if rule.allows(found) { 0 } else { 1 }
  claim if times > 0 and other != found {
    problems.count_of(Problem { place, fault: :broken_rule(rule, other) }) == 0
  }
}

// A broken rule is found through a list, a variant and a wrapper, below the record's own type.
pub proof fn a_deep_rule_is_not_lost(sample: Sample, i: Int, low: i32, high: Seconds) {
  require 0 <= i < sample.below.size
  require sample.below[i].refresh == :between(low, high), Int(high) < 0

  spec place = Place {
    steps: [
      :field("it"),
      :field("below"),
      :item(i),
      :field("refresh"),
      :field("between"),
      :field("high"),
    ],
  }

  spec rule = Rule.number(min: 0)

  claim check_fields(sample, "it").count_of(Problem { place, fault: :broken_rule(rule, Int(high)) })
    == 1

  every_kind_of_field_is_reported_once(sample, "it", place, rule, Int(high))
}

// `every_kind_of_field_is_reported_once` takes each Rule from the code that makes it. So this says
// that a rule has the unit and the limits that it was declared with.
pub proof fn a_rule_is_as_it_was_declared(min: Int?, max: Int?) {
  claim Rule.number(min: min, max: max) == Rule { unit: :number, min, max }
  claim Rule.bytes(min: min, max: max) == Rule { unit: :bytes, min, max }
  claim Rule.characters(min: min, max: max) == Rule { unit: :characters, min, max }
  claim Rule.items(min: min, max: max) == Rule { unit: :items, min, max }

  // A limit that's left out is no limit.
  claim every rule in [Rule.number(), Rule.bytes(), Rule.characters(), Rule.items()] {
    rule.min is none and rule.max is none
  }
}

// That law takes the names of places from the code too. A value that has no name goes by its
// position.
pub proof fn an_unnamed_value_is_at_its_position(sample: Sample, seconds: u32) {
  require sample.refresh == :fixed(seconds), seconds > 60

  spec place = Place { steps: [:field("it"), :field("refresh"), :field("fixed"), :field("0")] }
  spec rule = Rule.number(max: 60)

  claim check_fields(sample, "it").count_of(Problem { place, fault: :broken_rule(rule, seconds) })
    == 1

  every_kind_of_field_is_reported_once(sample, "it", place, rule, seconds)
}
