// Checks a delegation whose many keys all share a tag, which would take minutes if each DS were
// compared with each key that has its tag.
import delegation { Child, DnsKey, Ds, DsFlaw, Name, Parent, ParentRecord, Problem }
import ./verdicts { count_at_items, exit_code, verdict }

const count = 200_000

data Request { zone: Name, name_servers: List<Name>, signers: List<Text> }

Request is ParentRecord {
  glue_field = "name_servers"
  ds_field = "signers"

  fn as_parent(self) -> Parent {
    ds = @signers.map(text => Ds.read(text) else panic("a bad DS"))
    Parent { zone: @zone, ttl: 60, name_servers: @name_servers, ds }
  }
}

// The two halves of the public key always add up to the same.
fn key_number(n: Int) -> DnsKey {
  public_key = u32(n).be_bytes().list() + (~u32(n)).be_bytes().list()
  DnsKey { flags: 257, protocol: 3, algorithm: 15, public_key }
}

fn count_flaws(problems: [Problem], flaw: DsFlaw) -> Int {
  problems.count(problem => problem.fault is :bad_ds(_, it) and it == flaw)
}

fn main() -> u8 {
  zone = Name("example.com")
  name_servers: List<Name> = [Name("ns.b.net")]
  keys = List.filled_by(count, key_number)
  ds = keys.filter_map(key => Ds.from_key(zone, key))
  parent = Parent { zone, ttl: 60, name_servers, ds }
  child = Child { zone, ttl: 60, name_servers, keys: keys.reversed() }
  exit_code(
    sound(parent, child)
      + half_the_keys(parent, child, keys)
      + long_zone(parent, child)
      + long_key(parent, child)
      + with_sha1(parent, child)
  )
}

fn sound(parent: Parent, child: Child) -> List<Bool> {
  [
    verdict("DS records", parent.ds.size, count),
    verdict("tags among them", Set.of(parent.ds.map(it => it.key_tag)).size, 1),
    verdict("problems in a sound delegation", delegation.check(parent, child).size, 0),
  ]
}

fn half_the_keys(parent: Parent, child: Child, keys: [DnsKey]) -> List<Bool> {
  signers = parent.ds.map(it => "{it}")
  request = Request { zone: parent.zone, name_servers: parent.name_servers, signers }
  problems = delegation.check(request, Child { ..child, keys: keys[..count / 2] })
  [
    verdict("problems at a text, with half of the keys", count_at_items(problems), count / 2),
    verdict("wrong digests with half of the keys", count_flaws(problems, :wrong_digest), count / 2),
  ]
}

// A very long zone mustn't be gone through for each key.
fn long_zone(parent: Parent, child: Child) -> List<Bool> {
  problems = delegation.check(Parent { ..parent, zone: Name("a.".repeat(count)) }, child)
  [verdict("wrong digests in a very long zone", count_flaws(problems, :wrong_digest), count)]
}

// A very long key mustn't be hashed for each DS.
fn long_key(parent: Parent, child: Child) -> List<Bool> {
  key = DnsKey { ..key_number(0), public_key: List.filled(50 * count, u8(0)) }
  ds = Ds.from_key(parent.zone, key) else panic("a bad zone")
  problems = delegation.check(
    Parent { ..parent, ds: List.filled(count, ds) },
    Child { ..child, keys: [key] },
  )
  [verdict("problems with a very long key", problems.size, 0)]
}

// The whole list mustn't be searched for each SHA-1 DS.
fn with_sha1(parent: Parent, child: Child) -> List<Bool> {
  sha1 = parent.ds.map(it => Ds { ..it, digest_type: 1, digest: it.digest[..20] })
  beside = delegation.check(Parent { ..parent, ds: sha1 + parent.ds }, child)
  alone = delegation.check(Parent { ..parent, ds: sha1 }, child)
  [
    verdict("problems with a SHA-1 DS for each key too", beside.size, 0),
    verdict("unknown types with only SHA-1", count_flaws(alone, :unknown_digest_type), count),
  ]
}
