// Judges the parent's DS records against the child's keys.
import ./dnssec { DnsKey, Ds, digest_size, is_made_from, sha1_type, sha256_type, tag_of }
import ./limits { is_within_limits }
import ./names { Name }

// What's wrong with a DS that matches no usable key. It has the first of these that applies.
pub type DsFlaw =
  // It isn't a SHA-256 DS, so it can't be checked. A SHA-1 one has this only if it has 20 bytes,
  // and its algorithm has no other kind of DS.
  | unknown_digest_type
  // Its digest isn't 20 bytes for SHA-1, or 32 for SHA-256.
  | wrong_digest_size
  // It matches a key that's revoked, isn't a zone key or has another protocol than 3.
  | unusable_key
  // The child has a key with its tag and algorithm.
  | wrong_digest
  // The child has no such key, and no other DS with its algorithm matches a usable one.
  | missing_key

// The flaw that's reported for a DS, if it's one of the parent's `records`.
pub spec fn flaw_of(ds: Ds, zone: Name, records: [Ds], keys: [DnsKey]) -> DsFlaw? {
  if matches_usable_key(ds, zone, keys) { return none }
  if ds.digest_type == 1 {
    if ds.digest.size != 20 { return :wrong_digest_size }
    return if has_only_sha1(ds.algorithm, records) { :unknown_digest_type } else { none }
  }

  if ds.digest_type != 2 { return :unknown_digest_type }
  if ds.digest.size != 32 { return :wrong_digest_size }
  if any key in keys { is_made_from(ds, zone, key) } { return :unusable_key }
  if has_key_for(ds, keys) { return :wrong_digest }
  if has_match(ds.algorithm, zone, records, keys) { none } else { :missing_key }
}

pub spec fn matches_usable_key(ds: Ds, zone: Name, keys: [DnsKey]) -> Bool {
  any key in keys { can_be_used(key) and is_made_from(ds, zone, key) }
}

spec fn can_be_used(key: DnsKey) -> Bool {
  key.protocol == 3 and key.flags / 256 % 2 == 1 and key.flags / 128 % 2 == 0
}

pub spec fn has_key_for(ds: Ds, keys: [DnsKey]) -> Bool {
  any key in keys { tag_of(key) == ds.key_tag and key.algorithm == ds.algorithm }
}

pub spec fn has_match(algorithm: u8, zone: Name, records: [Ds], keys: [DnsKey]) -> Bool {
  any ds in records {
    ds.algorithm == algorithm and matches_usable_key(ds, zone, keys)
  }
}

spec fn has_only_sha1(algorithm: u8, records: [Ds]) -> Bool {
  every ds in records {
    if ds.algorithm == algorithm { ds.digest_type == 1 and ds.digest.size == 20 }
  }
}

// A DS is looked up whole in these sets. Comparing it with each key that has its tag would take
// quadratic time, since all the keys may share one.
pub type Signing {
  of_usable_keys: Set<Ds>,
  of_other_keys: Set<Ds>,
  tags_and_algorithms: Set<(u16, u8)>,
  matched_algorithms: Set<u8>,
  // Each of these has a DS that isn't a well-formed SHA-1 one.
  algorithms_with_other_ds: Set<u8>,
}

pub fn Signing.new(zone: Name, records: [Ds], keys: [DnsKey]) -> Signing {
  claim every ds: Ds { result.flaw(ds) == flaw_of(ds, zone, records, keys) }

  of_usable_keys = made_from(zone, keys.filter(is_usable))
  matched = records.filter(ds => of_usable_keys.has(ds))
  of_other_keys = made_from(zone, keys.filter(key => not is_usable(key)))
  tags_and_algorithms = Set.of(keys.map(key => (key.tag(), key.algorithm)))
  matched_algorithms = Set.of(matched.map(ds => ds.algorithm))
  algorithms_with_other_ds =
    Set.of(records.filter_map(ds => if is_well_formed_sha1(ds) { none } else { ds.algorithm }))

  prove every ds: Ds { of_usable_keys.has(ds) == matches_usable_key(ds, zone, keys) }

  prove every algorithm: u8 {
    matched_algorithms.has(algorithm) == has_match(algorithm, zone, records, keys)
  }

  Signing {
    of_usable_keys,
    of_other_keys,
    tags_and_algorithms,
    matched_algorithms,
    algorithms_with_other_ds,
  }
}

pub fn Signing.flaw(self, ds: Ds) -> DsFlaw? {
  if @of_usable_keys.has(ds) or @passes_over(ds) { return none }
  if has_wrong_size(ds) { return :wrong_digest_size }
  if ds.digest_type != sha256_type { return :unknown_digest_type }
  if @of_other_keys.has(ds) { return :unusable_key }
  if @tags_and_algorithms.has((ds.key_tag, ds.algorithm)) { return :wrong_digest }

  // A registrant publishes the next key's DS ahead of a rollover.
  if @matched_algorithms.has(ds.algorithm) { none } else { :missing_key }
}

// A SHA-1 digest can't be checked, so its algorithm has to be judged by some other DS. If all of an
// algorithm's DS records were passed over, it could pass without a match.
fn Signing.passes_over(self, ds: Ds) -> Bool {
  is_well_formed_sha1(ds) and @algorithms_with_other_ds.has(ds.algorithm)
}

fn is_well_formed_sha1(ds: Ds) -> Bool { ds.digest_type == sha1_type and not has_wrong_size(ds) }

fn has_wrong_size(ds: Ds) -> Bool {
  digest_size(ds.digest_type) is some(size) and ds.digest.size != size
}

fn made_from(zone: Name, keys: [DnsKey]) -> Set<Ds> {
  claim every ds: Ds {
    result.has(ds) == any key in keys { is_made_from(ds, zone, key) }
  }

  // Such a zone may be huge, so it mustn't be measured again for each key.
  if not is_within_limits(zone) { return Set() }
  Set.of(keys.filter_map(key => Ds.from_key(zone, key)))
}

const zone_flag: u16 = 256
const revoke_flag: u16 = 128

fn is_usable(key: DnsKey) -> Bool {
  claim result == can_be_used(key)

  key.protocol == 3 and (key.flags & zone_flag) != 0 and (key.flags & revoke_flag) == 0
}
