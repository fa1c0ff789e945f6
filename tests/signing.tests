// The parent's DS records are checked against the child's keys.
import delegation {
  Checked, Child, ChildRecord, DnsKey, Ds, DsFlaw, Name, Parent, ParentRecord, Rule,
}
import json { Json }
import ./helpers {
  child_of, ds_of, good, key, name_of, old_ds, parent_of, report, wrong, wrong_digest,
}

const revoked = "385 3 15 l02Woi0iS8Aa25FQkUd9RMzZHJpBoRQwAQEX1SxZJA4="
const twin = "257 3 15 lqKXTS0iS8Aa25FQkUd9RMzZHJpBoRQwAQEX1SxZJA4="

const next = "35217 15 2 401781B934E392DE492EC77AE2E15D70F6575A1C0BC59C5275C04EBE80C6614C"
const other = "55648 13 2 5CF0895FFC0F5544C1260E1F35ED9B80A648D87B8AA335312B552EC003D1D830"
const of_revoked = "3741 15 2 46642280D5286055932CA86B5ADFB891E49A4C3E1B0AF67F44745637A42E9F35"
const next_old = "35217 15 1 F02586FFEE6B3D8681EEB558295BCA149CA3769C"

const only_sha1 = "the DS for key 3613 has digest type 1, but only type 2 can be checked"

test "a key needs no DS, and a DS that matches has no problem" {
  expect report(parent_of(), child_of(keys: [key])) == []
  expect report(parent_of(ds: [good]), child_of(keys: [key, revoked])) == []
}

test "the next key's DS is let off only if another with its algorithm matches" {
  expect report(parent_of(ds: [next, good]), child_of(keys: [key])) == []
  expect report(parent_of(ds: [next, good, other, other]), child_of(keys: [key])) == [
    "parent.ds[2]: the child has no key 55648 with algorithm 13",
    "parent.ds[3]: the child has no key 55648 with algorithm 13",
  ]

  expect report(parent_of(ds: [wrong, next]), child_of(keys: [key])) == [
    "parent.ds[0]: {wrong_digest}",
    "parent.ds[1]: the child has no key 35217 with algorithm 15",
  ]
}

test "a DS doesn't pass when the child has no keys" {
  expect report(parent_of(ds: [good]), child_of())
    == ["parent.ds[0]: the child has no key 3613 with algorithm 15"]
}

test "a digest that isn't SHA-1 has to be of type 2, and then of 32 bytes" {
  expect report(parent_of(ds: [good, "3613 15 4 00", good[..good.size - 2]]), child_of(keys: [key]))
    == [
      "parent.ds[1]: the DS for key 3613 has digest type 4, but only type 2 can be checked",
      "parent.ds[2]: the DS for key 3613 has a digest length of 31, but that must be 32 bytes",
    ]
}

test "a revoked key's DS is reported, and lets no other off" {
  expect report(parent_of(ds: [of_revoked, good]), child_of(keys: [revoked])) == [
    "parent.ds[0]: the child's key 3741 is revoked or isn't a zone key",
    "parent.ds[1]: the child has no key 3613 with algorithm 15",
  ]
}

test "keys may share a tag" {
  expect report(parent_of(ds: [good]), child_of(keys: [twin, key])) == []
  expect report(parent_of(ds: [good]), child_of(keys: [key, twin])) == []
  expect report(parent_of(ds: [good]), child_of(keys: [twin])) == ["parent.ds[0]: {wrong_digest}"]
}

test "DS problems come last, and go by the parent's zone" {
  parent = Parent { ..parent_of(ds: [good, wrong]), ttl: -1 }
  expect report(parent, child_of(zone: "example.net", keys: [key])) == [
    "parent.ttl: is -1, but must be 0 to 2147483647",
    "child.zone: is example.net, but the parent delegates example.com",
    "parent.ds[1]: {wrong_digest}",
  ]
}

test "no DS matches for a zone that's beyond the limits" {
  parent = parent_of(zone: "a..com", ds: [good, next])
  expect report(parent, child_of(zone: "a..com", keys: [key])) == [
    "parent.zone.labels[1]: has 0 bytes, but must have 1 to 63",
    "child.zone.labels[1]: has 0 bytes, but must have 1 to 63",
    "parent.ds[0]: {wrong_digest}",
    "parent.ds[1]: the child has no key 35217 with algorithm 15",
  ]
}

test "a program can tell the five problems apart" {
  parent = parent_of(ds: ["1 1 3 00", "1 1 2 00", of_revoked, wrong, other])
  expect delegation.check(parent, child_of(keys: [key, revoked])).map(problem => problem.fault) == [
    :bad_ds(parent.ds[0], :unknown_digest_type),
    :bad_ds(parent.ds[1], :wrong_digest_size),
    :bad_ds(parent.ds[2], :unusable_key),
    :bad_ds(parent.ds[3], :wrong_digest),
    :bad_ds(parent.ds[4], :missing_key),
  ]
}

test "a SHA-1 DS of 20 bytes is passed over, whatever its digest" {
  sha1 = each(old_ds, "3613 15 1 " + "0".repeat(40))
  expect report(parent_of(ds: [good, sha1]), child_of(keys: [key])) == []
  expect report(parent_of(ds: [sha1, good]), child_of(keys: [key])) == []
}

test "so is the next key's" {
  expect report(parent_of(ds: [good, old_ds, next, next_old]), child_of(keys: [key])) == []
  expect report(parent_of(ds: [good, next_old]), child_of(keys: [key])) == []
}

test "a SHA-1 digest of any other length is reported" {
  parent = parent_of(ds: [good, old_ds[..old_ds.size - 2], good.replace(" 2 ", " 1 ")])
  expect report(parent, child_of(keys: [key])) == [
    "parent.ds[1]: the DS for key 3613 has a digest length of 19, but that must be 20 bytes",
    "parent.ds[2]: the DS for key 3613 has a digest length of 32, but that must be 20 bytes",
  ]
}

test "it's the same kind of problem as for SHA-256, and each repeat has it" {
  ds = Ds { ..ds_of(old_ds), digest: List.filled(each(0, 19, 21, 32), u8(0)) }
  parent = Parent { ..parent_of(), ds: [ds, ds] }
  expect delegation.check(parent, child_of(keys: [key])).map(problem => problem.fault)
    == [:bad_ds(ds, :wrong_digest_size), :bad_ds(ds, :wrong_digest_size)]
}

test "20 bytes don't let another type of digest through" {
  parent = parent_of(ds: [good, old_ds.replace(" 1 ", " 2 "), old_ds.replace(" 1 ", " 4 ")])
  expect report(parent, child_of(keys: [key])) == [
    "parent.ds[1]: the DS for key 3613 has a digest length of 20, but that must be 32 bytes",
    "parent.ds[2]: the DS for key 3613 has digest type 4, but only type 2 can be checked",
  ]
}

test "a SHA-1 DS lets no other off, and isn't reported along with it" {
  expect report(parent_of(ds: [old_ds, good, wrong]), child_of(keys: [key]))
    == ["parent.ds[2]: {wrong_digest}"]
  expect report(parent_of(ds: [old_ds, wrong]), child_of(keys: [key]))
    == ["parent.ds[1]: {wrong_digest}"]
  expect report(parent_of(ds: [old_ds, next]), child_of(keys: [key]))
    == ["parent.ds[1]: the child has no key 35217 with algorithm 15"]
  expect report(parent_of(ds: [old_ds, "3613 15 1 00"]), child_of(keys: [key]))
    == ["parent.ds[1]: the DS for key 3613 has a digest length of 1, but that must be 20 bytes"]
}

test "an algorithm doesn't pass on SHA-1 alone" {
  expect report(parent_of(ds: [old_ds]), child_of()) == ["parent.ds[0]: {only_sha1}"]
  expect report(parent_of(ds: [old_ds, old_ds]), child_of(keys: [key]))
    == ["parent.ds[0]: {only_sha1}", "parent.ds[1]: {only_sha1}"]
  expect report(parent_of(ds: [good, old_ds.replace(" 15 ", " 13 ")]), child_of(keys: [key]))
    == ["parent.ds[1]: {only_sha1}"]
}

type Conversion = in_order | reversed | longer

data Named {
  zone: Name,
  hosts: List<Name> = [],
  signers: List<Text>,
  conversion: Conversion = :in_order,
}

Named is ParentRecord {
  name_servers_field = "hosts"
  glue_field = "hosts"
  ds_field = "signers"

  fn as_parent(self) -> Parent {
    var parent = parent_of(ds: @signers.map(text => text[..]))
    match @conversion {
      :in_order => {}
      :reversed => parent.ds.reverse()
      :longer => parent.ds.push(ds_of(good))
    }

    parent
  }
}

test "a problem is at the item that holds its DS as a text, or else at the whole field" {
  named = Named { zone: Name("example.com"), signers: [good, each(wrong, wrong.lower_ascii())] }
  expect report(named, child_of(keys: [key])) == ["parent.signers[1]: {wrong_digest}"]
  expect report(Named { ..named, conversion: each(:reversed, :longer) }, child_of(keys: [key]))
    == ["parent.signers: {wrong_digest}"]
}

test "a SHA-1 DS's problem is at its item too" {
  named = Named { zone: Name("example.com"), signers: [old_ds, good, "3613 15 1 00"] }
  expect report(named, child_of(keys: [key])) == [
    "parent.signers[2]: the DS for key 3613 has a digest length of 1, but that must be 20 bytes",
  ]
}

data Unnamed { zone: Name, hosts: List<Name> = [], ds: List<Text> }

Unnamed is ParentRecord {
  name_servers_field = "hosts"
  glue_field = "hosts"

  fn as_parent(self) -> Parent { parent_of(ds: @ds.map(text => text[..])) }
}

test "if no list is named, it's at the whole record, whatever the fields are called" {
  expect report(Unnamed { zone: Name("example.com"), ds: [good, wrong] }, child_of(keys: [key]))
    == ["parent: {wrong_digest}"]
}

// Its conversion skips a text that doesn't read, and may forget them all.
data Lossy { zone: Name, hosts: List<Name> = [], signers: List<Text>, forgets: Bool = false }

Lossy is ParentRecord {
  name_servers_field = "hosts"
  glue_field = "hosts"
  ds_field = "signers"

  fn as_parent(self) -> Parent {
    Parent {
      ..parent_of(),
      ds: if @forgets { [] } else { @signers.filter_map(text => Ds.read(text)) },
    }
  }
}

const lossy = Lossy { zone: name_of("example.com"), signers: ["3613 15 2 ABC", wrong] }

test "a DS that the conversion skips is reported, and the rest are still checked" {
  expect report(lossy, child_of(keys: [key]))
    == ["parent.signers: the conversion kept 1 of 2 DS records", "parent.signers: {wrong_digest}"]
}

test "so is a conversion that forgets them all" {
  expect report(Lossy { ..lossy, forgets: true }, child_of(keys: [key]))
    == ["parent.signers: the conversion kept 0 of 2 DS records"]
}

type Unlisted = distinct Lossy

Unlisted is ParentRecord {
  name_servers_field = "hosts"
  glue_field = "hosts"

  fn as_parent(self) -> Parent { @value.as_parent() }
}

test "nothing is counted if the record doesn't name its list" {
  expect report(Unlisted(Lossy { ..lossy, forgets: true }), child_of(keys: [key])) == []
}

test "no other list is counted" {
  hosts: List<Name> = [Name("ns.a.net"), Name("ns.b.net")]
  expect report(Lossy { ..lossy, hosts, signers: [good] }, child_of(keys: [key])) == []
}

// Its conversion fills in a DS if it has none.
data Request { zone: Name, hosts: List<Name>, dnssec: Dnssec? }
data Dnssec { entries: List<Entry>, keys: List<DnsKey> }
data Entry { note: Text = "", ds: Ds }

Request is Json
Dnssec is Checked { entries as [Rule.items(max: 1)] }

Request is ParentRecord {
  name_servers_field = "hosts"
  glue_field = "hosts"
  ds_field = "dnssec.entries"

  fn as_parent(self) -> Parent {
    some(dnssec) = @dnssec else return parent_of(ds: [wrong])
    Parent { ..parent_of(), ds: dnssec.entries.map(entry => entry.ds) }
  }
}

Request is ChildRecord {
  name_servers_field = "hosts"
  addresses_field = "hosts"

  fn as_child(self) -> Child { Child { ..child_of(), keys: @dnssec?.keys else [] } }
}

test "a record may keep both kinds, and name a list inside an optional" {
  request = json.decode<Request>(
    `{"zone":"example.com","hosts":[],"dnssec":{"entries":[{"ds":"GOOD"},{"ds":"WRONG"}],"keys":["KEY"]}}`
      .replace("GOOD", good)
      .replace("WRONG", wrong)
      .replace("KEY", key)
  )

  expect report(request, request) == [
    "parent.dnssec.entries: has 2 items, but must have at most 1",
    "child.dnssec.entries: has 2 items, but must have at most 1",
    "parent.dnssec.entries[1]: {wrong_digest}",
  ]

  expect report(Request { ..request, dnssec: none }, child_of(keys: [key]))
    == ["parent.dnssec.entries: {wrong_digest}"]
}

data Nested { zone: Name, hosts: List<Name> = [], dnssec: Dnssec? }

Nested is ParentRecord {
  name_servers_field = "hosts"
  glue_field = "hosts"
  ds_field = "dnssec.entries"

  fn as_parent(self) -> Parent { parent_of() }
}

test "a list inside an optional is counted, and has no items if it's absent" {
  zone = Name("example.com")
  dnssec = Dnssec { entries: [Entry { ds: ds_of(good) }], keys: [] }
  expect report(Nested { zone, dnssec }, child_of(keys: [key]))
    == ["parent.dnssec.entries: the conversion kept 0 of 1 DS records"]
  expect report(Nested { zone, dnssec: none }, child_of(keys: [key])) == []
}

// These are drawn from few values, so that a DS often matches a key, or nearly does.
table Flags | bits: u16 | allows_use: Bool {
  zone      | 256       | true
  signing   | 257       | true
  all_other | 0xff7f    | true
  revoked   | 385       | false
  not_zone  | 1         | false
}

type Damage = tag | algorithm | digest_type | digest | size | other_zone | sha1 | long_sha1
type Keeping = itself | text | skipped | another

data DrawnKey { flags: Flags, has_bad_protocol: Bool, is_ecdsa: Bool, is_twin: Bool }
data DrawnDs { key: DrawnKey, is_published: Bool, damage: Damage?, keeping: Keeping }
data Drawn { has_bad_zone: Bool, records: List<DrawnDs>, spare_keys: List<DrawnKey> }

// Twins have the same tag.
fn DrawnKey.value(self) -> DnsKey {
  DnsKey {
    flags: @flags.bits,
    protocol: if @has_bad_protocol { 2 } else { 3 },
    algorithm: if @is_ecdsa { 13 } else { 15 },
    public_key: if @is_twin { [1, 0, 2] } else { [2, 0, 1] },
  }
}

fn DrawnDs.value(self) -> Ds {
  zone = name_of(if @damage == :other_zone { "example.net" } else { "example.com" })
  var ds = Ds.from_key(zone, @key.value()) else panic("a bad zone")
  match @damage {
    some(:tag) => ds.key_tag += 1
    some(:algorithm) => ds.algorithm = if @key.is_ecdsa { 15 } else { 13 }
    some(:digest_type) => ds.digest_type = 4
    some(:digest) => ds.digest[31] = ~ds.digest[31]
    some(:size) => ds.digest.push(0)
    some(:sha1) => ds = Ds { ..ds, digest_type: 1, digest: ds.digest[..20] }
    some(:long_sha1) => ds.digest_type = 1
    some(:other_zone) | none => {}
  }

  ds
}

fn Drawn.zone(self) -> Name {
  name_of(if @has_bad_zone { "a..com" } else { "example.com" })
}

fn Drawn.keys(self) -> List<DrawnKey> {
  @spare_keys + @records.filter(it => it.is_published).map(it => it.key)
}

fn Drawn.parent(self) -> Parent {
  Parent { ..parent_of(), zone: @zone(), ds: @records.map(it => it.value()) }
}

fn Drawn.child(self) -> Child { Child { ..child_of(), keys: @keys().map(it => it.value()) } }

// This follows the ticket's words, and compares each DS with each key.
fn Drawn.flaw_by_hand(self, ds: Ds) -> DsFlaw? {
  if @matches_usable_key(ds) { return none }
  if ds.digest_type == 1 {
    if ds.digest.size != 20 { return :wrong_digest_size }

    // It's passed over, unless that would leave nothing to judge its algorithm by.
    peers = @parent().ds.filter(it => it.algorithm == ds.algorithm)
    if peers.any(it => it.digest_type != 1 or it.digest.size != 20) { return none }
  }

  if ds.digest_type != 2 { return :unknown_digest_type }
  if ds.digest.size != 32 { return :wrong_digest_size }
  if @keys().any(it => Ds.from_key(@zone(), it.value()) == ds) { return :unusable_key }
  for it in @keys() {
    made = Ds.from_key(name_of("."), it.value()) else panic("a bad zone")
    if made.key_tag == ds.key_tag and made.algorithm == ds.algorithm { return :wrong_digest }
  }

  is_rollover = @parent().ds.any(it => it.algorithm == ds.algorithm and @matches_usable_key(it))
  if is_rollover { none } else { :missing_key }
}

fn Drawn.matches_usable_key(self, ds: Ds) -> Bool {
  @keys().any(it => {
    it.flags.allows_use and not it.has_bad_protocol and Ds.from_key(@zone(), it.value()) == ds
  })
}

fn Drawn.expected(self, place_of: fn(Int) -> Text) -> List<Text> {
  var lines = List<Text>()
  for index, ds in @parent().ds {
    if @flaw_by_hand(ds) is some(flaw) { lines.push("{place_of(index)} {flaw} {ds}") }
  }

  lines
}

// Any other problem that came after the first about a DS would show here.
fn last_problems(parent: any ParentRecord, child: Child) -> List<Text> {
  problems = delegation.check(parent, child)
  first = problems.find_where(it => it.fault is :bad_ds(_, _)) else problems.size
  problems[first..].map(it => {
    if it.fault is :bad_ds(ds, flaw) { "{it.place} {flaw} {ds}" } else { "{it}" }
  })
}

test "the DS problems are those that a check by hand finds" (drawn: Drawn) {
  child = Child { ..drawn.child(), name_servers: [] }
  expect last_problems(drawn.parent(), child) == drawn.expected(index => "parent.ds[{index}]")
}

type Signer = record(Frozen<Ds>) | text(Text) | hidden(Hidden)

data Hidden { ds: Ds }
data Keyring { zone: Name, hosts: List<Name> = [], signers: List<Signer>, parent: Parent }

Hidden is Checked { skip ds }
Keyring is Checked { skip parent }

Keyring is ParentRecord {
  name_servers_field = "hosts"
  glue_field = "hosts"
  ds_field = "signers"

  fn as_parent(self) -> Parent { @parent }
}

fn DrawnDs.signer(self) -> Signer {
  match @keeping {
    :itself => :record(Frozen.of(@value()))
    :text => :text(" {@value()}".lower_ascii())
    :skipped => :hidden(Hidden { ds: @value() })
    :another => :record(Frozen.of(Ds { ..@value(), digest: [] }))
  }
}

test "so are their places in a record of one's own" (drawn: Drawn, has_spare_item: Bool) {
  var signers = drawn.records.map(it => it.signer())
  if has_spare_item { signers.push(:text(good)) }
  keyring = Keyring { zone: drawn.zone(), signers, parent: drawn.parent() }
  expect last_problems(keyring, drawn.child()) == drawn.expected(index => {
    is_held = not has_spare_item and drawn.records[index].keeping is :itself | :text
    if is_held { "parent.signers[{index}]" } else { "parent.signers" }
  })
}

test "the DS records are judged too few by their count alone" (drawn: Drawn, items: List<DrawnDs>) {
  parent = drawn.parent()
  keyring = Keyring { zone: drawn.zone(), signers: items.map(it => it.signer()), parent }
  problem = "parent.signers: the conversion kept {parent.ds.size} of {items.size} DS records"
  expect report(keyring, drawn.child()).filter(line => line.contains("the conversion kept"))
    == if parent.ds.size < items.size { [problem] } else { [] }
}
