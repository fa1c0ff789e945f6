// Checks a delegation whose many keys all share a tag, which would take minutes if each DS were
// compared with each key that has its tag.
import delegation { Child, DnsKey, Ds, DsFlaw, Name, Parent, ParentRecord, Problem }

const count = 200_000

data Request { zone: Name, name_servers: List<Name>, signers: List<Text> }

Request is ParentRecord {
  glue_field = "name_servers"
  ds_field = "signers"

  fn as_parent(self) -> Parent {
    ds = @signers.map(text => Ds.read(text) else panic("a bad DS"))
    Parent { zone: @zone, ttl: 60, name_servers: @name_servers, ds }
  }
}

// The two halves of the public key always add up to the same.
fn key_number(n: Int) -> DnsKey {
  public_key = u32(n).be_bytes().list() + (~u32(n)).be_bytes().list()
  DnsKey { flags: 257, protocol: 3, algorithm: 15, public_key }
}

fn count_flaws(problems: [Problem], flaw: DsFlaw) -> Int {
  problems.count(problem => problem.fault is :bad_ds(_, it) and it == flaw)
}

fn main() -> u8 {
  zone = Name("example.com")
  name_servers: List<Name> = [Name("ns.b.net")]
  keys = List.filled_by(count, key_number)
  ds = keys.filter_map(key => Ds.from_key(zone, key))
  parent = Parent { zone, ttl: 60, name_servers, ds }
  child = Child { zone, ttl: 60, name_servers, keys: keys.reversed() }

  tags = Set.of(ds.map(it => it.key_tag)).size
  when_sound = delegation.check(parent, child).size
  Console.print("{when_sound} problems with {ds.size} keys that have {tags} tag")

  request = Request { zone, name_servers, signers: ds.map(it => "{it}") }
  problems = delegation.check(request, Child { ..child, keys: keys[..count / 2] })
  at_items = problems.count(problem => problem.place.steps.last() is some(:item(_)))
  Console.print("{at_items} problems at a text, when the child has half of the keys")

  // A very long zone mustn't be gone through for each key.
  long_zone = Name("a.".repeat(count))
  in_long_zone =
    count_flaws(delegation.check(Parent { ..parent, zone: long_zone }, child), :wrong_digest)
  Console.print("{in_long_zone} wrong digests in a very long zone")

  // Nor must a very long key be hashed for each DS.
  long_key = DnsKey { ..keys[0], public_key: List.filled(50 * count, u8(0)) }
  long_ds = Ds.from_key(zone, long_key) else panic("a bad zone")
  with_long_key = delegation.check(
    Parent { ..parent, ds: List.filled(count, long_ds) },
    Child { ..child, keys: [long_key] },
  ).size
  Console.print("{with_long_key} problems with a very long key")

  // Nor must the whole list be searched for each SHA-1 DS.
  sha1 = ds.map(it => Ds { ..it, digest_type: 1, digest: it.digest[..20] })
  with_sha1 = delegation.check(Parent { ..parent, ds: sha1 + ds }, child).size
  only_sha1 =
    count_flaws(delegation.check(Parent { ..parent, ds: sha1 }, child), :unknown_digest_type)
  Console.print(
    "{with_sha1} problems with a SHA-1 DS for each key too, and {only_sha1} with no other"
  )

  is_right = ds.size == count
    and tags == 1
    and when_sound == 0
    and at_items == count / 2
    and count_flaws(problems, :wrong_digest) == count / 2
    and in_long_zone == count
    and with_long_key == 0
    and with_sha1 == 0
    and only_sha1 == count
  if is_right { 0 } else { 1 }
}
