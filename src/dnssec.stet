// The records that link a signed child zone to its parent (RFC 4034).
import codec
import sha256 { sha256, sha256_of }
import ./limits { is_sound_name, is_within_limits }
import ./names { Name }

// The parent's record of one of the child's keys. Its digest may have any length, since a record
// has to hold a bad one for that to be reported.
pub data Ds { key_tag: u16, algorithm: u8, digest_type: u8, digest: List<u8> }

// A DNSKEY record.
pub data DnsKey { flags: u16, protocol: u8, algorithm: u8, public_key: List<u8> }

// The only kind of digest that's made or checked is SHA-256 (RFC 4509). A SHA-1 one is only
// measured.
pub const sha1_type: u8 = 1
pub const sha256_type: u8 = 2

const sha1_size = 20
pub const sha256_size = 32

// How many bytes a digest of this type has, or none for a type that the package doesn't know.
pub fn digest_size(digest_type: u8) -> Int? {
  if digest_type == sha1_type { return sha1_size }
  if digest_type == sha256_type { sha256_size } else { none }
}

// Returns the DS that a parent would publish for this zone's key, or none if the zone is beyond
// DNS's limits.
pub fn Ds.from_key(zone: Name, key: DnsKey) -> Ds? {
  claim (result is not none) == is_sound_name(zone)
  claim every ds: Ds { (result == ds) == is_made_from(ds, zone, key) }

  if not is_within_limits(zone) { return none }

  var message = List<u8>()
  for label in zone.labels {
    message.push(u8(label.size))
    message.extend(label)
  }

  message.push(0)
  message.extend(key.wire_form())
  Ds {
    key_tag: key.tag(),
    algorithm: key.algorithm,
    digest_type: sha256_type,
    digest: sha256(message).list(),
  }
}

// Whether the DS matches the key, in this zone.
pub spec fn is_made_from(ds: Ds, zone: Name, key: DnsKey) -> Bool {
  owner = zone.labels.flat_map(label => [u8.wrap(label.size)] + label) + [0]
  is_sound_name(zone)
    and ds.key_tag == tag_of(key)
    and ds.algorithm == key.algorithm
    and ds.digest_type == 2
    and ds.digest == sha256_of(owner + data_of(key))
}

pub spec fn tag_of(key: DnsKey) -> Int {
  sum = sum_of_pairs(data_of(key))
  (sum + sum / 65_536 % 65_536) % 65_536
}

// Adds up the bytes as 16-bit numbers, each with its high byte first.
spec fn sum_of_pairs(bytes: [u8]) -> Int {
  claim result >= 0

  last = bytes.last() else return 0
  sum_of_pairs(bytes[..bytes.size - 1]) + if bytes.size % 2 == 1 { 256 * last } else { last }
}

spec fn data_of(key: DnsKey) -> [u8] {
  [u8.wrap(key.flags >> 8), u8.wrap(key.flags), key.protocol, key.algorithm] + key.public_key
}

// The checksum of RFC 4034, appendix B, for every algorithm. Several keys may share one.
internal fn DnsKey.tag(self) -> u16 {
  claim result == tag_of(self)

  bytes = @wire_form()
  var sum = u32(0)
  for index, byte in bytes {
    invariant sum == sum_of_pairs(bytes[..index]) % (1 << 32)

    sum = sum +% if index % 2 == 0 { u32(byte) * 256 } else { u32(byte) }
  }

  // The carry is added just once, so this isn't quite the Internet checksum.
  u16.wrap(sum +% (sum >> 16))
}

// The key's data as a DNS message has it.
fn DnsKey.wire_form(self) -> List<u8> {
  claim result == data_of(self)

  [u8(@flags / 256), u8(@flags % 256), @protocol, @algorithm].list() + @public_key
}

pub Ds is Shown {
  fn text(self) -> Text {
    "{@key_tag} {@algorithm} {@digest_type} {codec.hex(@digest).upper_ascii()}"
  }
}

pub DnsKey is Shown {
  fn text(self) -> Text {
    "{@flags} {@protocol} {@algorithm} {codec.base64(@public_key)}"
  }
}

pub Ds is FromText {
  misfit = "must be a DS record"

  fn read(text: Str) -> Ds? {
    ds = try Ds.read_saved(text)
    if ds.digest.is_empty() { none } else { ds }
  }

  // Saved data has to read back, even if its digest is empty.
  fn read_saved(text: Str) -> Ds? {
    (key_tag, algorithm, digest_type, hex) = try four_fields(text)
    Ds { key_tag, algorithm, digest_type, digest: try codec.from_hex(hex) }
  }
}

pub DnsKey is FromText {
  misfit = "must be a DNSKEY record"

  fn read(text: Str) -> DnsKey? {
    key = try DnsKey.read_saved(text)
    if key.public_key.is_empty() { none } else { key }
  }

  fn read_saved(text: Str) -> DnsKey? {
    (flags, protocol, algorithm, base64) = try four_fields(text)
    public_key = try codec.from_base64_exact(base64, codec.base64_standard)
    DnsKey { flags, protocol, algorithm, public_key }
  }
}

// Both kinds of record are written as three numbers, and then bytes that white space may break up.
fn four_fields(text: Str) -> (u16, u8, u8, Text)? {
  words = text.words().list()
  if words.size < 3 { return none }
  (
    try u16.of(try words[0].parse_digits(10)),
    try u8.of(try words[1].parse_digits(10)),
    try u8.of(try words[2].parse_digits(10)),
    words[3..].join(""),
  )
}
