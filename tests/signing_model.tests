// Compares the problems of drawn DS records and keys with those that a slow check by hand finds.
import delegation { Checked, Child, DnsKey, Ds, DsFlaw, Name, Parent, ParentRecord }
import ./helpers { child_of, good, name_of, parent_of }

// These are drawn from few values, so that a DS often matches a key, or nearly does.
pub table Flags | bits: u16 | allows_use: Bool {
  zone          | 256       | true
  signing       | 257       | true
  all_other     | 0xff7f    | true
  revoked       | 385       | false
  not_zone      | 1         | false
}

pub type Damage = tag | algorithm | digest_type | digest | size | other_zone | sha1 | long_sha1
pub type Keeping = itself | text | skipped | another

pub data DrawnKey { flags: Flags, has_bad_protocol: Bool, is_ecdsa: Bool, is_twin: Bool }
pub data DrawnDs { key: DrawnKey, is_published: Bool, damage: Damage?, keeping: Keeping }
pub data Drawn { has_bad_zone: Bool, records: List<DrawnDs>, spare_keys: List<DrawnKey> }

// Twins have the same tag.
fn DrawnKey.value(self) -> DnsKey {
  DnsKey {
    flags: @flags.bits,
    protocol: if @has_bad_protocol { 2 } else { 3 },
    algorithm: if @is_ecdsa { 13 } else { 15 },
    public_key: if @is_twin { [1, 0, 2] } else { [2, 0, 1] },
  }
}

fn DrawnDs.value(self) -> Ds {
  zone = name_of(if @damage == :other_zone { "example.net" } else { "example.com" })
  var ds = Ds.from_key(zone, @key.value()) else panic("a bad zone")
  match @damage {
    some(:tag) => ds.key_tag += 1
    some(:algorithm) => ds.algorithm = if @key.is_ecdsa { 15 } else { 13 }
    some(:digest_type) => ds.digest_type = 4
    some(:digest) => ds.digest[31] = ~ds.digest[31]
    some(:size) => ds.digest.push(0)
    some(:sha1) => ds = Ds { ..ds, digest_type: 1, digest: ds.digest[..20] }
    some(:long_sha1) => ds.digest_type = 1
    some(:other_zone) | none => {}
  }

  ds
}

pub fn Drawn.zone(self) -> Name {
  name_of(if @has_bad_zone { "a..com" } else { "example.com" })
}

fn Drawn.keys(self) -> List<DrawnKey> {
  @spare_keys + @records.filter(it => it.is_published).map(it => it.key)
}

pub fn Drawn.parent(self) -> Parent {
  Parent { ..parent_of(), zone: @zone(), ds: @records.map(it => it.value()) }
}

pub fn Drawn.child(self) -> Child { Child { ..child_of(), keys: @keys().map(it => it.value()) } }

// This compares each DS with each key.
fn Drawn.flaw_by_hand(self, ds: Ds) -> DsFlaw? {
  if @matches_usable_key(ds) { return none }
  if ds.digest_type == 1 {
    if ds.digest.size != 20 { return :wrong_digest_size }

    // It's passed over, unless that would leave nothing to judge its algorithm by.
    peers = @parent().ds.filter(it => it.algorithm == ds.algorithm)
    if peers.any(it => it.digest_type != 1 or it.digest.size != 20) { return none }
  }

  if ds.digest_type != 2 { return :unknown_digest_type }
  if ds.digest.size != 32 { return :wrong_digest_size }
  if @keys().any(it => Ds.from_key(@zone(), it.value()) == ds) { return :unusable_key }
  for it in @keys() {
    made = Ds.from_key(name_of("."), it.value()) else panic("a bad zone")
    if made.key_tag == ds.key_tag and made.algorithm == ds.algorithm { return :wrong_digest }
  }

  is_rollover = @parent().ds.any(it => it.algorithm == ds.algorithm and @matches_usable_key(it))
  if is_rollover { none } else { :missing_key }
}

fn Drawn.matches_usable_key(self, ds: Ds) -> Bool {
  @keys().any(it => {
    it.flags.allows_use and not it.has_bad_protocol and Ds.from_key(@zone(), it.value()) == ds
  })
}

fn Drawn.expected(self, place_of: fn(Int) -> Text) -> List<Text> {
  var lines = List<Text>()
  for index, ds in @parent().ds {
    if @flaw_by_hand(ds) is some(flaw) { lines.push("{place_of(index)} {flaw} {ds}") }
  }

  lines
}

// Any other problem that came after the first about a DS would show here.
fn last_problems(parent: any ParentRecord, child: Child) -> List<Text> {
  problems = delegation.check(parent, child)
  first = problems.find_where(it => it.fault is :bad_ds(_, _)) else problems.size
  problems[first..].map(it => {
    if it.fault is :bad_ds(ds, flaw) { "{it.place} {flaw} {ds}" } else { "{it}" }
  })
}

test "the DS problems are those that a check by hand finds" (drawn: Drawn) {
  child = Child { ..drawn.child(), name_servers: [] }
  expect last_problems(drawn.parent(), child) == drawn.expected(index => "parent.ds[{index}]")
}

pub type Signer = record(Frozen<Ds>) | text(Text) | hidden(Hidden)

pub data Hidden { ds: Ds }
pub data Keyring { zone: Name, hosts: List<Name> = [], signers: List<Signer>, parent: Parent }

Hidden is Checked { skip ds }
Keyring is Checked { skip parent }

pub Keyring is ParentRecord {
  name_servers_field = "hosts"
  glue_field = "hosts"
  ds_field = "signers"

  fn as_parent(self) -> Parent { @parent }
}

pub fn DrawnDs.signer(self) -> Signer {
  match @keeping {
    :itself => :record(Frozen.of(@value()))
    :text => :text(" {@value()}".lower_ascii())
    :skipped => :hidden(Hidden { ds: @value() })
    :another => :record(Frozen.of(Ds { ..@value(), digest: [] }))
  }
}

test "a DS problem's place in one's own record is the one that a check by hand finds" (
  drawn: Drawn,
  has_spare_item: Bool,
) {
  var signers = drawn.records.map(it => it.signer())
  if has_spare_item { signers.push(:text(good)) }
  keyring = Keyring { zone: drawn.zone(), signers, parent: drawn.parent() }
  expect last_problems(keyring, drawn.child()) == drawn.expected(index => {
    is_held = not has_spare_item and drawn.records[index].keeping is :itself | :text
    if is_held { "parent.signers[{index}]" } else { "parent.signers" }
  })
}
