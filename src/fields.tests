fn complaints(record: any Checked) -> List<Text> {
  broken_rules(record, "it").map(it => "{it.place} {it.rule.complaint(it.found)}")
}

data Host { name: Name, ttl: Int = 300 }

Host is Checked { ttl as [Rule.number(min: 300, max: 86_400)] }

data Entry { owner: Text = "ann", hosts: List<Host> = [], ports: List<List<Int>> = [] }

Entry is Checked {
  owner as [Rule.bytes(max: 4), Rule.characters(min: 2, max: 3)]
  hosts as [Rule.items(max: 2)]
  ports as [Rule.items(max: 2), Rule.number(min: 1)]
}

expect complaints(Entry { hosts: [Host { name: Name("a.com") }] }) == []

test "every broken rule is reported once, at its place" {
  good = Host { name: Name("a.com") }
  hosts: List<Host> = [good, Host { name: Name("a..com"), ttl: 299 }, Host { ..good, ttl: 86_401 }]
  expect complaints(Entry { owner: "bobby", hosts }) == [
    "it.owner has 5 bytes, but must have at most 4",
    "it.owner has 5 characters, but must have 2 to 3",
    "it.hosts has 3 items, but must have at most 2",
    "it.hosts[1].name.labels[1] has 0 bytes, but must have 1 to 63",
    "it.hosts[1].ttl is 299, but must be 300 to 86400",
    "it.hosts[2].ttl is 86401, but must be 300 to 86400",
  ]
}

expect complaints(Entry { owner: "ééé" }) == ["it.owner has 6 bytes, but must have at most 4"]

test "a rule about items is for the outer list, and other rules are for what's inside" {
  expect complaints(Entry { ports: [[1, 2, 3], [0]] })
    == ["it.ports[1][0] is 0, but must be at least 1"]
}

fn name_with_labels_of(sizes: [Int]) -> Name {
  Name.from_labels(sizes.map(size => List.filled(size, u8('a'))))
}

test "a label may have 63 bytes" {
  expect complaints(name_with_labels_of([63, 3])) == []
  expect complaints(name_with_labels_of([64, 3]))
    == ["it.labels[0] has 64 bytes, but must have 1 to 63"]
}

expect complaints(Name(`\000`.repeat(63))) == []
expect complaints(Name("é".repeat(32))) == ["it.labels[0] has 64 bytes, but must have 1 to 63"]

test "a name may have 255 bytes in a message, which is 253 characters" {
  longest = name_with_labels_of([63, 63, 63, 61])
  expect "{longest}".size == 253 and complaints(longest) == []
  expect complaints(name_with_labels_of([63, 63, 63, 62]))
    == ["it has 256 bytes, but must have at most 255"]
}

data Alias { name: Name }

Alias is Checked { name as [Rule.bytes(max: 255), Rule.bytes(max: 100)] }

test "a rule that both a field and its type declare is reported once" {
  expect complaints(Alias { name: name_with_labels_of([300]) }) == [
    "it.name has 302 bytes, but must have at most 255",
    "it.name has 302 bytes, but must have at most 100",
    "it.name.labels[0] has 300 bytes, but must have 1 to 63",
  ]
}

test "the broken rules are those that a check by hand finds" (hosts: List<([u8; 5], Int)>) {
  var entry = Entry {}, expected = List<Text>()
  if hosts.size > 2 { expected.push("it.hosts") }
  for index, (sizes, ttl) in hosts {
    entry.hosts.push(Host { name: name_with_labels_of(sizes.map(size => Int(size))), ttl })
    if sizes.sum(size => Int(size)) + 6 > 255 { expected.push("it.hosts[{index}].name") }
    for label, size in sizes {
      if size == 0 or size > 63 { expected.push("it.hosts[{index}].name.labels[{label}]") }
    }

    if ttl < 300 or ttl > 86_400 { expected.push("it.hosts[{index}].ttl") }
  }

  expect broken_rules(entry, "it").map(broken => "{broken.place}") == expected
}

type KeyTag = u16 where it > 0
type Seconds = distinct Int
type Refresh = inherited | fixed(u32) | between(low: i32, high: i32)

Refresh is Checked {
  fixed as [Rule.number(max: 60)]
  between as [Rule.number(min: 0)]
}

data Mixed {
  key_tag: KeyTag = 1,
  expiry: Seconds = 1,
  algorithm: u8? = none,
  refresh: Refresh = :inherited,
  contact: (Bool, Name)? = none,
  cache: Map<Int, Int> = Map(),
}

Mixed is Checked {
  key_tag as [Rule.number(max: 9)]
  expiry as [Rule.number(max: 9)]
  algorithm as [Rule.number(min: 8)]
  skip cache
}

expect complaints(Mixed {}) == []

test "rules reach through refined, distinct and optional types" {
  expect complaints(Mixed { key_tag: 10, expiry: 11, algorithm: 5 }) == [
    "it.key_tag is 10, but must be at most 9",
    "it.expiry is 11, but must be at most 9",
    "it.algorithm is 5, but must be at least 8",
  ]
}

test "places go into variants and tuples" {
  expect complaints(Mixed { refresh: :fixed(61), contact: (true, Name("")) }) == [
    "it.refresh.fixed.0 is 61, but must be at most 60",
    "it.contact.1.labels[0] has 0 bytes, but must have 1 to 63",
  ]

  expect complaints(Mixed { refresh: :between(low: 0, high: -1) })
    == ["it.refresh.between.high is -1, but must be at least 0"]
}

data Tree { name: Name, below: List<Tree> = [] }

test "a record may hold its own type" {
  tree = Tree { name: Name("a"), below: [Tree { name: Name("") }] }
  expect complaints(tree) == ["it.below[0].name.labels[0] has 0 bytes, but must have 1 to 63"]
}

// Every list that has items breaks this rule, so the walk says where each one is and how long.
data Shelf { names: List<Name>, spare: Frozen<List<Name>>? }

Shelf is Checked {
  names as [Rule.items(max: 0)]
  spare as [Rule.items(max: 0)]
}

type Sealed = distinct Shelf
type Short = Shelf where it.names.size < 100

data Nest {
  plain: Shelf,
  optional: Shelf?,
  boxed: Box<Shelf>,
  frozen: Frozen<Shelf>,
  sealed: Sealed,
  short: Short,
  pair: (Bool, Sealed?),
  next: Box<Nest>?,
}

test "a list can be named by the place where the walk finds it" (counts: List<[u8; 7]>) {
  var nest: Box<Nest>? = none
  for seven in counts.first_items(3) {
    shelves = seven.map(count => shelf_of(count % 4))
    short = Short.of(shelves[5]) else panic("a shelf has at most 3 names")
    nest = Box.of(Nest {
      plain: shelves[0],
      optional: if shelves[1].names.is_empty() { none } else { shelves[1] },
      boxed: Box.of(shelves[2]),
      frozen: Frozen.of(shelves[3]),
      sealed: Sealed(shelves[4]),
      short,
      pair: (true, Sealed(shelves[6])),
      next: nest,
    })
  }

  lists = broken_rules(nest, "it")
  expect lists.size == 2 * counts.first_items(3).sum(seven => seven.count(count => count % 4 > 0))
  for broken in lists {
    path = list_path<Box<Nest>?>("it", "{broken.place}".trim_prefix("it."))
    list = list_field(nest, "it", path)
    expect list.place == broken.place and list.size == broken.found
    for index in 0..4 {
      for number in 0..4 {
        expect list.item_holds(index, :name(numbered(number)))
          == (index == number and index < list.size)
      }
    }
  }
}

test "what isn't a list can't be named as one, whatever it's inside" {
  outer = each("plain", "optional", "boxed", "frozen", "sealed", "short", "pair.1", "next.boxed")
  field = outer + each("", ".value", ".value.names", ".name", ".names.0", ".spare.names")
  expect list_path<Nest>("it", field) fails Refused { .. }
}

fn shelf_of(count: Int) -> Shelf {
  names = List.filled_by(count, numbered)
  Shelf { names, spare: if count == 0 { none } else { Frozen.of(names) } }
}

fn numbered(number: Int) -> Name { name_with_labels_of([number + 1]) }

// Otherwise a rule that builds would never be checked, or one that could be would stop the build.
test "a type accepts just the rules that the walk checks on it" {
  unit = each(Unit.all)
  name = numbered(0)
  names: List<Name> = [name]
  text: Text = "a"
  tag: KeyTag? = 1
  day = time.Date.of(2027, 1, 7) else panic("a bad date")

  expect walk_agrees(name, unit) and walk_agrees(text, unit)
  expect walk_agrees(Int(1), unit) and walk_agrees(i32(1), unit)
  expect walk_agrees(u32(1), unit) and walk_agrees(u16(1), unit) and walk_agrees(u8(1), unit)
  expect walk_agrees(Addr.v4(1), unit) and walk_agrees(true, unit)
  expect walk_agrees(Moment.epoch(), unit) and walk_agrees(day, unit)
  expect walk_agrees(names, unit) and walk_agrees([names].list(), unit)
  expect walk_agrees(tag, unit) and walk_agrees(Seconds(1), unit)
  expect walk_agrees(Box.of(text), unit) and walk_agrees(Frozen.of(names), unit)
  expect walk_agrees(Host { name }, unit) and walk_agrees((name, 1), unit)
  expect walk_agrees(Refresh.fixed(1), unit)
  expect walk_agrees(Ds { key_tag: 1, algorithm: 1, digest_type: 1, digest: [1] }, unit)
  expect walk_agrees(DnsKey { flags: 1, protocol: 1, algorithm: 1, public_key: [1] }, unit)
}

fn walk_agrees<T: Checked>(value: T, unit: Unit) -> Bool {
  var walk = Walk { steps: [], broken: [] }
  Checked.inspect(value, [Rule { unit, min: none, max: 0 }], edit walk)
  T.units.has(unit) == (walk.broken.size > 0)
}

test "a value holds a DS if a part of it is that DS, or a text that reads as it" {
  ds = Ds { key_tag: 1, algorithm: 2, digest_type: 3, digest: [0xab] }
  other = Ds { ..ds, digest: [0xac] }
  text: Text = " 1 2 3 a B"
  texts: List<Text?> = [none, "1 2 3", text]

  expect Checked.holds(ds, :ds(ds)) and not Checked.holds(ds, :ds(other))
  expect Checked.holds(text, :ds(ds)) and not Checked.holds(text, :ds(other))
  expect Checked.holds((true, Box.of(ds)), :ds(ds)) and Checked.holds(texts, :ds(ds))
  expect not Checked.holds(Name(text), :ds(ds)) and not Checked.holds(ds, :name(Name("{ds}")))
}
