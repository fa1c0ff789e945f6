// Judges the parent's DS records against the child's keys.
import ./dnssec { DnsKey, Ds, sha256_size, sha256_type }
import ./limits { is_within_limits }
import ./names { Name }

// What's wrong with a DS that matches no usable key. It has the first of these that applies.
pub type DsFlaw =
  // Its digest type isn't 2.
  | unknown_digest_type
  // Its digest isn't 32 bytes.
  | wrong_digest_size
  // It matches a key that's revoked, isn't a zone key or has another protocol than 3.
  | unusable_key
  // The child has a key with its tag and algorithm.
  | wrong_digest
  // The child has no such key, and no other DS with its algorithm matches a usable one.
  | missing_key

// What a DS is looked up in. It's never compared with each key that has its tag, since all may.
pub type Signing {
  of_usable_keys: Set<Ds>,
  of_other_keys: Set<Ds>,
  tags_and_algorithms: Set<(u16, u8)>,
  matched_algorithms: Set<u8>,
}

pub fn Signing.new(zone: Name, records: [Ds], keys: [DnsKey]) -> Signing {
  of_usable_keys = made_from(zone, keys.filter(is_usable))
  matched = records.filter(ds => of_usable_keys.has(ds))
  Signing {
    of_usable_keys,
    of_other_keys: made_from(zone, keys.filter(key => not is_usable(key))),
    tags_and_algorithms: Set.of(keys.map(key => (key.tag(), key.algorithm))),
    matched_algorithms: Set.of(matched.map(ds => ds.algorithm)),
  }
}

pub fn Signing.flaw(self, ds: Ds) -> DsFlaw? {
  if @of_usable_keys.has(ds) { return none }
  if ds.digest_type != sha256_type { return :unknown_digest_type }
  if ds.digest.size != sha256_size { return :wrong_digest_size }
  if @of_other_keys.has(ds) { return :unusable_key }
  if @tags_and_algorithms.has((ds.key_tag, ds.algorithm)) { return :wrong_digest }

  // A registrant publishes the next key's DS ahead of a rollover.
  if @matched_algorithms.has(ds.algorithm) { none } else { :missing_key }
}

fn made_from(zone: Name, keys: [DnsKey]) -> Set<Ds> {
  // Such a zone may be huge, so it mustn't be measured again for each key.
  if not is_within_limits(zone) { return Set() }
  Set.of(keys.filter_map(key => Ds.from_key(zone, key)))
}

const zone_flag: u16 = 256
const revoke_flag: u16 = 128

fn is_usable(key: DnsKey) -> Bool {
  key.protocol == 3 and (key.flags & zone_flag) != 0 and (key.flags & revoke_flag) == 0
}
