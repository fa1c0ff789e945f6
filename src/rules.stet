// The rules that can be declared on a field.
import type_parts { Unit }

// Limits a number, or a count of bytes, characters or items. Both ends are allowed values.
pub data Rule { unit: Unit, min: Int?, max: Int? }

// Limits an integer, such as a time-to-live.
pub fn Rule.number(min: Int? = none, max: Int? = none) -> Rule { Rule { unit: :number, min, max } }

// Limits the size of a Text, or the size of a Name in a DNS message.
pub fn Rule.bytes(min: Int? = none, max: Int? = none) -> Rule { Rule { unit: :bytes, min, max } }

// Limits how many Unicode characters a Text has.
pub fn Rule.characters(min: Int? = none, max: Int? = none) -> Rule {
  Rule { unit: :characters, min, max }
}

// Limits the length of a List.
pub fn Rule.items(min: Int? = none, max: Int? = none) -> Rule { Rule { unit: :items, min, max } }

pub fn Rule.allows(self, measure: Int) -> Bool {
  (@min else measure) <= measure <= (@max else measure)
}

// Whether the rule allows any measure at all. Only a number can be below 0.
internal fn Rule.can_be_kept(self) -> Bool {
  claim result == any measure: Int { (@unit == :number or measure >= 0) and @allows(measure) }

  highest = @max else Int.max_value()
  (@unit == :number or highest >= 0) and @allows(highest)
}

// Returns the rules for this unit that the measure breaks. One that's declared twice, as by a field
// and by its type, is still one rule.
pub fn broken_by(rules: [Rule], unit: Unit, measure: Int) -> List<Rule> {
  claim result.all_distinct(rule => rule)
  claim every rule: Rule {
    result.has(rule) == (rules.has(rule) and rule.unit == unit and is_beyond(rule, measure))
  }

  var broken = List<Rule>()
  for rule in rules {
    if rule.unit == unit and not rule.allows(measure) { broken.push_unique(rule) }
  }

  broken
}

pub spec fn is_beyond(rule: Rule, measure: Int) -> Bool {
  (rule.min is some(least) and measure < least) or (rule.max is some(most) and measure > most)
}

// Says how a measure breaks the rule, as in "has 64 bytes, but must have 1 to 63".
pub fn Rule.complaint(self, measure: Int) -> Text {
  noun = match @unit {
    :number => return "is {measure}, but must be {@allowed()}"
    :bytes => "byte"
    :characters => "character"
    :items => "item"
  }

  ending = if measure == 1 { "" } else { "s" }
  "has {measure} {noun}{ending}, but must have {@allowed()}"
}

// Says what the rule allows, as in "1 to 63".
internal fn Rule.allowed(self) -> Text {
  match (@min, @max) {
    (some(least), some(most)) => "{least} to {most}"
    (some(least), none) => "at least {least}"
    (none, some(most)) => "at most {most}"
    (none, none) => "any number"
  }
}
