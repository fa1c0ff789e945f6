// The parent's DS records are checked against the child's keys.
import delegation { Checked, Child, ChildRecord, DnsKey, Ds, Name, Parent, ParentRecord, Rule }
import json { Json }
import ./helpers { child_of, ds_of, good, key, old_ds, parent_of, report, wrong, wrong_digest }

const revoked = "385 3 15 l02Woi0iS8Aa25FQkUd9RMzZHJpBoRQwAQEX1SxZJA4="
const twin = "257 3 15 lqKXTS0iS8Aa25FQkUd9RMzZHJpBoRQwAQEX1SxZJA4="

const next = "35217 15 2 401781B934E392DE492EC77AE2E15D70F6575A1C0BC59C5275C04EBE80C6614C"
const other = "55648 13 2 5CF0895FFC0F5544C1260E1F35ED9B80A648D87B8AA335312B552EC003D1D830"
const of_revoked = "3741 15 2 46642280D5286055932CA86B5ADFB891E49A4C3E1B0AF67F44745637A42E9F35"
const next_old = "35217 15 1 F02586FFEE6B3D8681EEB558295BCA149CA3769C"

const only_sha1 = "the DS for key 3613 has digest type 1, but only type 2 can be checked"

test "a key needs no DS, and a DS that matches has no problem" {
  expect report(parent_of(), child_of(keys: [key])) == []
  expect report(parent_of(ds: [good]), child_of(keys: [key, revoked])) == []
}

test "the next key's DS is let off only if another with its algorithm matches" {
  expect report(parent_of(ds: [next, good]), child_of(keys: [key])) == []
  expect report(parent_of(ds: [next, good, other, other]), child_of(keys: [key])) == [
    "parent.ds[2]: the child has no key 55648 with algorithm 13",
    "parent.ds[3]: the child has no key 55648 with algorithm 13",
  ]

  expect report(parent_of(ds: [wrong, next]), child_of(keys: [key])) == [
    "parent.ds[0]: {wrong_digest}",
    "parent.ds[1]: the child has no key 35217 with algorithm 15",
  ]
}

test "a DS doesn't pass when the child has no keys" {
  expect report(parent_of(ds: [good]), child_of())
    == ["parent.ds[0]: the child has no key 3613 with algorithm 15"]
}

test "a digest that isn't SHA-1 has to be of type 2, and then of 32 bytes" {
  expect report(parent_of(ds: [good, "3613 15 4 00", good[..good.size - 2]]), child_of(keys: [key]))
    == [
      "parent.ds[1]: the DS for key 3613 has digest type 4, but only type 2 can be checked",
      "parent.ds[2]: the DS for key 3613 has a digest length of 31, but that must be 32 bytes",
    ]
}

test "a revoked key's DS is reported, and lets no other off" {
  expect report(parent_of(ds: [of_revoked, good]), child_of(keys: [revoked])) == [
    "parent.ds[0]: the child's key 3741 is revoked or isn't a zone key",
    "parent.ds[1]: the child has no key 3613 with algorithm 15",
  ]
}

test "keys may share a tag" {
  expect report(parent_of(ds: [good]), child_of(keys: [twin, key])) == []
  expect report(parent_of(ds: [good]), child_of(keys: [key, twin])) == []
  expect report(parent_of(ds: [good]), child_of(keys: [twin])) == ["parent.ds[0]: {wrong_digest}"]
}

test "DS problems come last, and go by the parent's zone" {
  parent = Parent { ..parent_of(ds: [good, wrong]), ttl: -1 }
  expect report(parent, child_of(zone: "example.net", keys: [key])) == [
    "parent.ttl: is -1, but must be 0 to 2147483647",
    "child.zone: is example.net, but the parent delegates example.com",
    "parent.ds[1]: {wrong_digest}",
  ]
}

test "no DS matches for a zone that's beyond the limits" {
  parent = parent_of(zone: "a..com", ds: [good, next])
  expect report(parent, child_of(zone: "a..com", keys: [key])) == [
    "parent.zone.labels[1]: has 0 bytes, but must have 1 to 63",
    "child.zone.labels[1]: has 0 bytes, but must have 1 to 63",
    "parent.ds[0]: {wrong_digest}",
    "parent.ds[1]: the child has no key 35217 with algorithm 15",
  ]
}

test "a program can tell the five flaws of a DS apart" {
  parent = parent_of(ds: ["1 1 3 00", "1 1 2 00", of_revoked, wrong, other])
  expect delegation.check(parent, child_of(keys: [key, revoked])).map(problem => problem.fault) == [
    :bad_ds(parent.ds[0], :unknown_digest_type),
    :bad_ds(parent.ds[1], :wrong_digest_size),
    :bad_ds(parent.ds[2], :unusable_key),
    :bad_ds(parent.ds[3], :wrong_digest),
    :bad_ds(parent.ds[4], :missing_key),
  ]
}

test "a SHA-1 DS of 20 bytes is passed over, whatever its digest" {
  sha1 = each(old_ds, "3613 15 1 " + "0".repeat(40))
  expect report(parent_of(ds: [good, sha1]), child_of(keys: [key])) == []
  expect report(parent_of(ds: [sha1, good]), child_of(keys: [key])) == []
}

test "the next key's SHA-1 DS is passed over, though the child doesn't have that key" {
  expect report(parent_of(ds: [good, old_ds, next, next_old]), child_of(keys: [key])) == []
  expect report(parent_of(ds: [good, next_old]), child_of(keys: [key])) == []
}

test "a SHA-1 digest that isn't 20 bytes is reported" {
  parent = parent_of(ds: [good, old_ds[..old_ds.size - 2], good.replace(" 2 ", " 1 ")])
  expect report(parent, child_of(keys: [key])) == [
    "parent.ds[1]: the DS for key 3613 has a digest length of 19, but that must be 20 bytes",
    "parent.ds[2]: the DS for key 3613 has a digest length of 32, but that must be 20 bytes",
  ]
}

test "each repeat of a SHA-1 DS that isn't 20 bytes has the flaw wrong_digest_size" {
  ds = Ds { ..ds_of(old_ds), digest: List.filled(each(0, 19, 21, 32), u8(0)) }
  parent = Parent { ..parent_of(), ds: [ds, ds] }
  expect delegation.check(parent, child_of(keys: [key])).map(problem => problem.fault)
    == [:bad_ds(ds, :wrong_digest_size), :bad_ds(ds, :wrong_digest_size)]
}

test "20 bytes don't let a digest through that isn't SHA-1" {
  parent = parent_of(ds: [good, old_ds.replace(" 1 ", " 2 "), old_ds.replace(" 1 ", " 4 ")])
  expect report(parent, child_of(keys: [key])) == [
    "parent.ds[1]: the DS for key 3613 has a digest length of 20, but that must be 32 bytes",
    "parent.ds[2]: the DS for key 3613 has digest type 4, but only type 2 can be checked",
  ]
}

test "a SHA-1 DS lets no other off, and isn't reported along with it" {
  expect report(parent_of(ds: [old_ds, good, wrong]), child_of(keys: [key]))
    == ["parent.ds[2]: {wrong_digest}"]
  expect report(parent_of(ds: [old_ds, wrong]), child_of(keys: [key]))
    == ["parent.ds[1]: {wrong_digest}"]
  expect report(parent_of(ds: [old_ds, next]), child_of(keys: [key]))
    == ["parent.ds[1]: the child has no key 35217 with algorithm 15"]
  expect report(parent_of(ds: [old_ds, "3613 15 1 00"]), child_of(keys: [key]))
    == ["parent.ds[1]: the DS for key 3613 has a digest length of 1, but that must be 20 bytes"]
}

test "an algorithm doesn't pass on SHA-1 alone" {
  expect report(parent_of(ds: [old_ds]), child_of()) == ["parent.ds[0]: {only_sha1}"]
  expect report(parent_of(ds: [old_ds, old_ds]), child_of(keys: [key]))
    == ["parent.ds[0]: {only_sha1}", "parent.ds[1]: {only_sha1}"]
  expect report(parent_of(ds: [good, old_ds.replace(" 15 ", " 13 ")]), child_of(keys: [key]))
    == ["parent.ds[1]: {only_sha1}"]
}

test "a lone SHA-1 DS and a DS of an unknown type have the same flaw" {
  parent = parent_of(ds: [good, old_ds, old_ds.replace(" 15 ", " 13 "), "3613 8 4 00"])
  child = child_of(keys: [key])
  expect report(parent, child) == [
    "parent.ds[2]: {only_sha1}",
    "parent.ds[3]: the DS for key 3613 has digest type 4, but only type 2 can be checked",
  ]

  expect delegation.check(parent, child).all(it => it.fault is :bad_ds(_, :unknown_digest_type))
}

data Message { parent: Parent }

Message is Json

test "a misspelled field in JSON turns the DS check off, unless it's decoded strictly" {
  text = `{"parent":{"zone":"example.com","ttl":3600,"name_servers":["ns.b.net"],"DS":["WRONG"]}}`.replace(
    "WRONG",
    wrong,
  )
  child = child_of(keys: [key])
  expect report(json.decode<Message>(text).parent, child) == []
  expect json.decode_strict<Message>(text) fails json.Error { .. }

  mended = text.replace(`"DS"`, `"ds"`)
  expect report(json.decode<Message>(mended).parent, child) == ["parent.ds[0]: {wrong_digest}"]
  expect json.decode_strict<Message>(mended) == json.decode<Message>(mended)
}

type Conversion = in_order | reversed | longer

data Named {
  zone: Name,
  hosts: List<Name> = [],
  signers: List<Text>,
  conversion: Conversion = :in_order,
}

Named is ParentRecord {
  name_servers_field = "hosts"
  glue_field = "hosts"
  ds_field = "signers"

  fn as_parent(self) -> Parent {
    var parent = parent_of(ds: @signers.map(text => text[..]))
    match @conversion {
      :in_order => {}
      :reversed => parent.ds.reverse()
      :longer => parent.ds.push(ds_of(good))
    }

    parent
  }
}

test "a problem is at the item that holds its DS as a text, or else at the whole field" {
  named = Named { zone: Name("example.com"), signers: [good, each(wrong, wrong.lower_ascii())] }
  expect report(named, child_of(keys: [key])) == ["parent.signers[1]: {wrong_digest}"]
  expect report(Named { ..named, conversion: each(:reversed, :longer) }, child_of(keys: [key]))
    == ["parent.signers: {wrong_digest}"]
}

test "a SHA-1 DS's problem is at the item that holds it" {
  named = Named { zone: Name("example.com"), signers: [old_ds, good, "3613 15 1 00"] }
  expect report(named, child_of(keys: [key])) == [
    "parent.signers[2]: the DS for key 3613 has a digest length of 1, but that must be 20 bytes",
  ]
}

data Unnamed { zone: Name, hosts: List<Name> = [], ds: List<Text> }

Unnamed is ParentRecord {
  name_servers_field = "hosts"
  glue_field = "hosts"

  fn as_parent(self) -> Parent { parent_of(ds: @ds.map(text => text[..])) }
}

test "if no list is named, a DS problem is at the whole record, whatever the fields are called" {
  expect report(Unnamed { zone: Name("example.com"), ds: [good, wrong] }, child_of(keys: [key]))
    == ["parent: {wrong_digest}"]
}

// Its conversion fills in a DS if it has none.
data Request { zone: Name, hosts: List<Name>, dnssec: Dnssec? }
data Dnssec { entries: List<Entry>, keys: List<DnsKey> }
data Entry { note: Text = "", ds: Ds }

Request is Json
Dnssec is Checked { entries as [Rule.items(max: 1)] }

Request is ParentRecord {
  name_servers_field = "hosts"
  glue_field = "hosts"
  ds_field = "dnssec.entries"

  fn as_parent(self) -> Parent {
    some(dnssec) = @dnssec else return parent_of(ds: [wrong])
    Parent { ..parent_of(), ds: dnssec.entries.map(entry => entry.ds) }
  }
}

Request is ChildRecord {
  name_servers_field = "hosts"
  addresses_field = "hosts"

  fn as_child(self) -> Child { Child { ..child_of(), keys: @dnssec?.keys else [] } }
}

test "a record may keep DS records and keys, and name a list inside an optional" {
  request = json.decode<Request>(
    `{"zone":"example.com","hosts":[],"dnssec":{"entries":[{"ds":"GOOD"},{"ds":"WRONG"}],"keys":["KEY"]}}`
      .replace("GOOD", good)
      .replace("WRONG", wrong)
      .replace("KEY", key)
  )

  expect report(request, request) == [
    "parent.dnssec.entries: has 2 items, but must have at most 1",
    "child.dnssec.entries: has 2 items, but must have at most 1",
    "parent.dnssec.entries[1]: {wrong_digest}",
  ]

  expect report(Request { ..request, dnssec: none }, child_of(keys: [key]))
    == ["parent.dnssec.entries: {wrong_digest}"]
}
