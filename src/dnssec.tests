import bytes
import json
import ../tests/helpers { ds_of, key_of }

expect ds_of("1 2 3 0aFf") == Ds { key_tag: 1, algorithm: 2, digest_type: 3, digest: [10, 255] }

expect key_of("1 2 3 +/8=")
  == DnsKey { flags: 1, protocol: 2, algorithm: 3, public_key: [251, 255] }

test "a DS reads the same in lower case, and with any white space" {
  text = each(
    "3613\t15 2 3aa5ab37efce57f737fc1627013fee07 bdf241bd10f3b1964ab55c78e79a304b",
    " \n03613  15\r\n2 3 AA5AB37EFCE57F737FC1627013FEE07BDF241BD10F3B1964AB55C78E79A304\tB\n",
  )

  expect "{ds_of(text)}" == helpers.good
}

test "white space may come anywhere in a key's base64" {
  text = "\t257 3  15\nl 02Woi0iS8Aa25FQkUd9RMzZ\r\nHJpBoRQwAQEX1SxZJA4 = "
  expect "{key_of(text)}" == helpers.key
}

test "each number in a DS or a key may be as large as its field holds, and has no commas" {
  expect "{ds_of("65535 255 255 00")}" == "65535 255 255 00"
  expect "{key_of("65535 255 255 AA==")}" == "65535 255 255 AA=="
}

test "a DS or a key has to begin with three decimal numbers that fit" {
  numbers = each(
    "",
    "3613 15",
    "65536 15 2",
    "3613 256 2",
    "3613 15 256",
    "18446744073709551617 15 2",
    "3613 ED25519 2",
    "+3613 15 2",
    "3613 -0 2",
    "3_613 15 2",
    "0x10 15 2",
    "3613 15 2.0",
    "3613,15,2",
  )

  expect Ds.read("{numbers} 00") is none
  expect DnsKey.read("{numbers} AA==") is none
}

test "a digest has to be whole bytes in hex" {
  expect Ds.read("3613 15 2" + each("", " ", " ABC", " 0G", " 0x00", " (00)", " 00 ; a")) is none
}

test "a public key has to be padded base64" {
  rest = each("", " ", " l02", " AA", " AA=", " AA===", " ====", " AA==AA==", " -_8=", " AB==")
  expect DnsKey.read("257 3 15" + rest) is none
}

test "a DS reads back from its text, unless its digest is empty" (ds: Ds) {
  expect Ds.read("{ds}") == if ds.digest.is_empty() { none } else { some(ds) }
}

test "a key reads back from its text, unless its public key is empty" (key: DnsKey) {
  expect DnsKey.read("{key}") == if key.public_key.is_empty() { none } else { some(key) }
}

test "any text is read as a DS or a key, or is refused" (start: Bool, rest: Text) {
  text = if start { "1 2 3 {rest}" } else { rest }
  if Ds.read(text) is some(ds) { expect Ds.read("{ds}") == ds }
  if DnsKey.read(text) is some(key) { expect DnsKey.read("{key}") == key }
}

data Signing { ds: List<Ds>, keys: List<DnsKey> }

Signing is json.Json, bytes.Bytes

test "JSON has a DS and a key as their texts" {
  text = `{"ds":["` + helpers.good + `"],"keys":["` + helpers.key + `"]}`
  signing = Signing { ds: [ds_of(helpers.good)], keys: [key_of(helpers.key)] }
  expect json.decode<Signing>(text) == signing
  expect json.encode(signing) == text
  expect json.decode<Signing>(text.replace("3613", "65536")) fails json.Error { path: "ds[0]", .. }
  expect json.decode<Signing>(text.replace("=", "")) fails json.Error { path: "keys[0]", .. }
}

test "any DS or key that's saved as bytes reads back" (drawn: Signing) {
  signing = Signing {
    ds: drawn.ds + [Ds { ..ds_of(helpers.good), digest: [] }],
    keys: drawn.keys + [DnsKey { ..key_of(helpers.key), public_key: [] }],
  }

  expect bytes.try_decode<Signing>(bytes.encode(signing)) == signing
}

fn made(zone: Str, key: DnsKey) -> Text? { Ds.from_key(Name(zone), key).map(ds => "{ds}") }

test "the DS of a key depends on its zone, but not on how that's spelled" {
  expect made("Example.COM.", key_of(helpers.key)) == helpers.good
  expect made("example.net", key_of(helpers.key)) == helpers.wrong
}

test "the example of RFC 4509 gets its DS" {
  key = key_of("""
    256 3 5 AQOeiiR0GOMYkDshWoSKz9XzfwJr1AYtsmx3TGkJaNXVbfi/2pHm822aJ5iI9BMzNXxeYCmZDRD99WYw
    YqUSdjMmmAphXdvxegXd/M5+X7OrzKBaMbCVdFLUUh6DhweJBjEVv5f2wwjM9XzcnOf+EPbtG9DMBmADjFDc2w/r
    ljwvFw==
    """)

  expect made("dskey.example.com", key)
    == "60485 5 2 D4B7D520E7BB5F0F67674A0CCEB1E3E0614B93C4F9E99B8383F6A1E4469DA50A"
}

// These answers were worked out in Python, with its own SHA-256.
test "the root, odd labels, algorithm 1 and keys of any length get their DS" {
  expect made(".", key_of("257 3 1 AQID"))
    == "2052 1 2 3C2884D2E72D1F726C48BF3AA202ACBDFD226FA4A72AB398BCF9B132245547CA"
  expect made(`a\.b.É`, DnsKey { flags: 0, protocol: 0, algorithm: 0, public_key: [] })
    == "0 0 2 7B40CFA1C4CE5C5FAB3E4B90781BAAF818FD62B7D89C47AABAA2F70EDBA4738D"

  // This key's sum doesn't fit in 32 bits.
  expect made("com", DnsKey { ..key_of("257 3 8 AA=="), public_key: List.filled(200_001, u8(254)) })
    == "55776 8 2 313192F8598CCD49FE82C04EF890FD44230B00511277F8F3B008E36D78A991AF"
}

test "a tag's carry is added only once" { expect key_of("65535 255 255 AAE=").tag() == 0 }

test "a zone has a DS just if it's within DNS's limits" {
  key = key_of(helpers.key)
  longest = [63, 63, 63, 61].map(size => "x".repeat(size)).join(".")
  expect made(longest, key) is not none
  expect made(each("a..com", "", "{longest}x", "x".repeat(64), "x".repeat(256)), key) is none
}
