// Compares `check_fields` with a check by hand, on a record that has every kind of field.
import addr { Addr }
import delegation { Checked, Name, Rule }
import time

// The limits are small, so that generated values fall on both sides of each.
const small = Rule.number(min: 1, max: 5)
const medium = Rule.number(min: 3, max: 9)
const few = Rule.items(min: 1, max: 2)
const short = Rule.bytes(min: 2, max: 6)
const brief = Rule.characters(min: 1, max: 3)

type KeyTag = u16 where it != 7
type Seconds = distinct Int
type Remark = Text where it.size < 40

data Key { algorithm: u8, tag: KeyTag? }

type Refresh =
  | inherited
  | fixed(u32)
  | between(low: i32, high: Seconds)
  | noted(Remark, Int?)
  | keyed(Key)

data Entry {
  owner: Text,
  remark: Remark?,
  refresh: Refresh,
  fallbacks: List<Refresh?>,
  rows: List<List<Text>>?,
  boxed: Box<Int>,
  frozen: Frozen<List<Seconds>>,
  contact: (Bool, Key)?,
  unchecked: Key,
  below: List<Entry>,
}

Key is Checked {
  algorithm as [small, medium, small]
  tag as [small]
}

Refresh is Checked {
  fixed as [small]
  between as [medium]
  noted as [small, brief]
}

Entry is Checked {
  owner as [short, brief]
  remark as [brief]
  fallbacks as [few]
  rows as [few, short]
  boxed as [small]
  frozen as [medium, few]
  skip unchecked
}

test "the broken rules of any kind of field are those that a check by hand finds" (entry: Entry) {
  expect checked(entry) == entry_by_hand(entry, "it")
}

test "the broken rules of a variant are those that a check by hand finds" (refresh: Refresh) {
  expect checked(refresh) == refresh_by_hand(refresh, "it")
}

data Contact { mail: Text }

Contact is Checked { mail as [short, brief] }

test "a text's bytes and characters are counted apart" {
  mail = each("a", "é", "€", "😀").repeat(each(0..8))
  expect checked(Contact { mail })
    == by_hand("it.mail", short, mail.size) + by_hand("it.mail", brief, mail.char_list().size)
}

data Stamped { address: Addr, at: Moment, day: time.Date, is_live: Bool, name: Name? }

test "fields that take no rules don't hide the next one's" (at: Moment, is_live: Bool) {
  day = time.Date.of(2027, 1, 7) else panic("a bad date")
  stamped = Stamped { address: Addr.v4(1), at, day, is_live, name: Name("") }
  expect checked(stamped) == by_hand("it.name.labels[0]", Rule.bytes(min: 1, max: 63), 0)
}

fn checked(record: any Checked) -> List<Text> {
  delegation.check_fields(record, "it").map(problem => {
    :broken_rule(rule, found) = problem.fault else panic("another kind of fault")
    "{problem.place} {rule} {found}"
  })
}

fn entry_by_hand(entry: Entry, at: Str) -> List<Text> {
  var lines = by_hand("{at}.owner", short, entry.owner.size)
  lines += by_hand("{at}.owner", brief, entry.owner.char_list().size)
  if entry.remark is some(remark) {
    lines += by_hand("{at}.remark", brief, remark.char_list().size)
  }

  lines += refresh_by_hand(entry.refresh, "{at}.refresh")

  lines += by_hand("{at}.fallbacks", few, entry.fallbacks.size)
  for i, fallback in entry.fallbacks {
    if fallback is some(refresh) { lines += refresh_by_hand(refresh, "{at}.fallbacks[{i}]") }
  }

  if entry.rows is some(rows) {
    lines += by_hand("{at}.rows", few, rows.size)
    for i, row in rows {
      for j, cell in row { lines += by_hand("{at}.rows[{i}][{j}]", short, cell.size) }
    }
  }

  lines += by_hand("{at}.boxed", small, entry.boxed.value)

  lines += by_hand("{at}.frozen", few, entry.frozen.size)
  for i, seconds in entry.frozen.value {
    lines += by_hand("{at}.frozen[{i}]", medium, Int(seconds))
  }

  if entry.contact is some((_, key)) { lines += key_by_hand(key, "{at}.contact.1") }
  for i, inner in entry.below { lines += entry_by_hand(inner, "{at}.below[{i}]") }
  lines
}

fn refresh_by_hand(refresh: Refresh, at: Str) -> List<Text> {
  match refresh {
    :inherited => []
    :fixed(seconds) => by_hand("{at}.fixed.0", small, seconds)
    :between(low, high) =>
      by_hand("{at}.between.low", medium, low) + by_hand("{at}.between.high", medium, Int(high))
    :noted(remark, number) => by_hand("{at}.noted.0", brief, remark.char_list().size)
      + if number is some(n) { by_hand("{at}.noted.1", small, n) } else { [] }
    :keyed(key) => key_by_hand(key, "{at}.keyed.0")
  }
}

fn key_by_hand(key: Key, at: Str) -> List<Text> {
  by_hand("{at}.algorithm", small, key.algorithm)
    + by_hand("{at}.algorithm", medium, key.algorithm)
    + if key.tag is some(tag) { by_hand("{at}.tag", small, tag) } else { [] }
}

fn by_hand(place: Str, rule: Rule, found: Int) -> List<Text> {
  is_low = rule.min is some(least) and found < least
  is_high = rule.max is some(most) and found > most
  if is_low or is_high { ["{place} {rule} {found}"] } else { [] }
}
