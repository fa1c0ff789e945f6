// Goes through any record, and checks the rules that are declared on its fields.
import addr { Addr }
import type_parts { Unit }
import ./names { Name }
import ./places { Place, Step }
import ./rules { Rule, broken_by }

// These two limits are from RFC 1035, and apply to every Name wherever it is.
const label_rule = Rule.bytes(min: 1, max: 63)
const name_rule = Rule.bytes(max: 255)

// A type whose rules can be checked. A record declares them in its line for this trait:
//
//     Entry is Checked {
//       may read
//       ttl as [Rule.number(min: 300, max: 86_400)]
//     }
pub trait Checked reads {
  note [Rule]

  else "If the field has no rules to check, `skip` it in its record's line."

  // What a rule on a field of this type can limit.
  internal const units: [Unit] = []

  // Checks the value against the rules of the field that holds it, and then checks its parts.
  internal inspect(self, rules: [Rule], edit walk: Walk) uses nothing
}

pub data BrokenRule { place: Place, rule: Rule, found: Int }

// Returns each rule that the record breaks, in the order of its fields. Places begin with `root`.
pub fn broken_rules(record: any Checked, root: Str) -> List<BrokenRule> {
  var walk = Walk { steps: [], broken: [] }
  walk.enter(:field(root), record, [])
  walk.broken
}

// Holds the path to the value that's being checked, and what has been found so far.
pub type Walk { steps: List<Step>, broken: List<BrokenRule> }

fn Walk.enter(edit self, take step: Step, value: any Checked, rules: [Rule]) {
  @steps.push(step)
  Checked.inspect(value, rules, edit self)
  _ = @steps.pop()
}

fn Walk.measure(edit self, rules: [Rule], unit: Unit, found: Int) {
  for rule in broken_by(rules, unit, found) {
    @broken.push(BrokenRule { place: Place { steps: @steps }, rule, found })
  }
}

every record of Checked is Checked {
  fn inspect(self, _rules: [Rule], edit walk: Walk) {
    for part in Self { walk.enter(:field(part.name), self[part], part.note else []) }
  }
}

// A list answers for rules about items, and leaves the others to each of its items.
List<T: Checked> is Checked {
  units = [Unit.items].list() + T.units

  fn inspect(self, rules: [Rule], edit walk: Walk) {
    walk.measure(rules, :items, @size)
    item_rules = rules.filter(rule => rule.unit != :items)
    for index, item in self { walk.enter(:item(index), item, item_rules) }
  }
}

Name is Checked {
  units = [:bytes]

  fn inspect(self, rules: [Rule], edit walk: Walk) {
    walk.measure([name_rule].list() + rules, :bytes, @wire_size())
    for index, label in @labels {
      walk.steps.extend([:field("labels"), :item(index)])
      walk.measure([label_rule], :bytes, label.size)
      walk.steps.truncate(walk.steps.size - 2)
    }
  }
}

Text is Checked {
  units = [:bytes, :characters]

  fn inspect(self, rules: [Rule], edit walk: Walk) {
    walk.measure(rules, :bytes, @size)
    walk.measure(rules, :characters, @char_count())
  }
}

Int is Checked {
  units = [:number]

  fn inspect(self, rules: [Rule], edit walk: Walk) { walk.measure(rules, :number, self) }
}

Addr is Checked {
  fn inspect(self, _rules: [Rule], edit _walk: Walk) {}
}
