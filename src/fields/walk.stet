// Walks through a record, and finds each rule that it breaks.

part of fields

pub data BrokenRule { place: Place, rule: Rule, found: Int }

// Returns each rule that the record breaks, in the order of its fields. Places begin with `root`.
pub fn broken_rules(record: any Checked, root: Str) -> List<BrokenRule> {
  var walk = Walk { steps: [:field(root)], broken: [] }

  // This doesn't use `enter`, whose claim can't be proved for a type that isn't known.
  Checked.inspect(record, [], edit walk)
  walk.broken
}

// Holds the path to the value that's being checked, and what has been found so far.
pub type Walk { steps: List<Step>, broken: List<BrokenRule> }

fn Walk.enter(edit self, take step: Step, value: any Checked, rules: [Rule]) {
  claim @steps == old @steps
  claim every it: BrokenRule {
    @broken.count_of(it)
      == (old @broken).count_of(it) + Int(is_due(value, rules, old @steps + [old step], it))
  }

  @steps.push(step)
  Checked.inspect(value, rules, edit self)
  _ = @steps.pop()
}

fn Walk.measure(edit self, rules: [Rule], unit: Unit, found: Int) {
  claim @steps == old @steps
  claim every it: BrokenRule {
    @broken.count_of(it)
      == (old @broken).count_of(it) + Int(
        it.place.steps == @steps
          and rules.has(it.rule)
          and it.rule.unit == unit
          and it.found == found
          and is_beyond(it.rule, found)
      )
  }

  for rule in broken_by(rules, unit, found) {
    @broken.push(BrokenRule { place: Place { steps: @steps }, rule, found })
  }
}

// These answer for `inspect`. Those that go into parts are inline, to save stack in a deep record.

inline fn inspect_record<R: record of Checked>(record: R, edit walk: Walk) {
  for part in R {
    walk.enter(step_to(part.name, part.index), record[part], field_rules<R>[part.index])
  }
}

// A rule on a case is for the values that it holds.
inline fn inspect_variant<V: variant of Checked>(variant: V, edit walk: Walk) {
  match variant {
    for case(values) => {
      walk.steps.push(:field(case.name))
      for part in case {
        walk.enter(step_to(part.name, part.index), values[part], case_rules<V>[case.index])
      }

      _ = walk.steps.pop()
    }
  }
}

// A wrapper is checked as the type beneath it. Its own `where` always holds.
inline fn inspect_wrapper<W: wrapper of Checked>(wrapper: W, rules: [Rule], edit walk: Walk) {
  for part in W { Checked.inspect(wrapper[part], rules, edit walk) }
}

// A value that's absent breaks no rule.
inline fn inspect_optional<T: Checked>(optional: T?, rules: [Rule], edit walk: Walk) {
  if optional is some(value) { Checked.inspect(value, rules, edit walk) }
}

// A list answers for rules about items, and leaves the others to each of its items.
inline fn inspect_list<T: Checked>(list: List<T>, rules: [Rule], edit walk: Walk) {
  walk.measure(rules, :items, list.size)
  item_rules = rules.filter(rule => rule.unit != :items)
  for index, item in list {
    invariant every it: BrokenRule {
      walk.broken.count_of(it)
        == (old walk.broken).count_of(it) + Int(
          is_due(list, rules, walk.steps, it)
            and not is_in_later_item(it.place, walk.steps.size, index)
        )
    }

    walk.enter(:item(index), item, item_rules)
  }
}

// DNS's limits on a name and its labels are rules of every Name, wherever it is.
fn inspect_name(name: Name, rules: [Rule], edit walk: Walk) {
  claim adds_what_is_due(name, rules, old walk, walk)

  walk.measure([name_rule].list() + rules, :bytes, name.wire_size())
  for index, label in name.labels {
    invariant every it: BrokenRule {
      walk.broken.count_of(it)
        == (old walk.broken).count_of(it) + Int(
          is_due(name, rules, walk.steps, it)
            and not is_in_later_item(it.place, walk.steps.size + 1, index)
        )
    }

    // Nearly every label is sound, and spelling out its place would take longer than checking it.
    if label_rule.allows(label.size) { continue }
    walk.steps.extend([:field("labels"), :item(index)])
    walk.measure([label_rule], :bytes, label.size)
    walk.steps.truncate(walk.steps.size - 2)
  }
}

fn inspect_text(text: Text, rules: [Rule], edit walk: Walk) {
  walk.measure(rules, :bytes, text.size)
  walk.measure(rules, :characters, text.char_count())
}

// The walk has gained each rule that's broken in the value, once, and is back where it was.
spec fn adds_what_is_due(value: any Checked, rules: [Rule], before: Walk, after: Walk) -> Bool {
  after.steps == before.steps and every it: BrokenRule {
    after.broken.count_of(it)
      == before.broken.count_of(it) + Int(is_due(value, rules, before.steps, it))
  }
}

// Whether the place's step at this depth goes into an item that a loop hasn't finished yet.
spec fn is_in_later_item(place: Place, depth: Int, done: Int) -> Bool {
  place.steps.get(depth) is some(:item(index)) and index >= done
}
