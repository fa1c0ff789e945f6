// Some delegations are broken even though the two sides agree.
import addr
import delegation { Checked, Ds, Name, Parent, ParentRecord, Rule }
import ./helpers {
  child_like, child_of, ds_of, good, key, name_of, parent_of, report, wrong, wrong_digest,
}
import ./own_records { Texts }
import ./signing_model { Drawn, DrawnDs, Keyring }

fn report_when_agreed(parent: any ParentRecord) -> List<Text> {
  report(parent, child_like(parent.as_parent()))
}

test "a name server has to be a host name, unless it's reported as beyond the limits" {
  parent = parent_of([
    "ns1.example.com ", "ns1", "192.0.2.1", "ns_1.b.net", "1-a.2.xn--p1ai", "a..b_c.net",
  ])

  expect report_when_agreed(parent) == [
    "parent.name_servers[5].labels[1]: has 0 bytes, but must have 1 to 63",
    "child.name_servers[5].labels[1]: has 0 bytes, but must have 1 to 63",
    `parent.name_servers[0]: ns1.example.com\032 isn't a host name`,
    "parent.name_servers[1]: ns1 isn't a host name",
    "parent.name_servers[2]: 192.0.2.1 isn't a host name",
    "parent.name_servers[3]: ns_1.b.net isn't a host name",
  ]
}

test "a host name has two labels or more, and the last isn't all digits" {
  server = each(".", "@", "net", `b\.net`, "b.0")
  expect report_when_agreed(parent_of([server]))
    == ["parent.name_servers[0]: {server} isn't a host name"]
  expect report_when_agreed(parent_of(["B.NET.", "1.2.3.4a", "1.2-3", "-.-"])) == []
}

test "a host name's labels have only letters, digits and hyphens" {
  byte = u8(each(0..256))
  server = each("a?.b.net", "a.b.?net").replace("?", "\\{Int(byte).zero_pad(3)}")
  is_allowed = "abcdefghijklmnopqrstuvwxyzABCDEFGHIJKLMNOPQRSTUVWXYZ0123456789-".bytes.has(byte)
  expect report_when_agreed(parent_of([server]))
    == if is_allowed {
      []
    } else {
      ["parent.name_servers[0]: {name_of(server)} isn't a host name"]
    }
}

test "a name that's too long isn't also said not to be a host name" {
  expect report_when_agreed(parent_of(["_.".repeat(128)])) == [
    "parent.name_servers[0]: has 257 bytes, but must have at most 255",
    "child.name_servers[0]: has 257 bytes, but must have at most 255",
  ]
}

test "the child's name servers aren't judged" {
  expect report(parent_of(["ns.b.net"]), child_of(["ns.b.net", "ns2"]))
    == ["child.name_servers[1]: the parent doesn't list ns2 as a name server"]
}

test "a name server is judged as the conversion gives it" {
  texts = Texts { hosts: ["ns1", "n_2"], suffix: ".b.net" }
  expect report_when_agreed(texts) == ["parent.hosts: n_2.b.net isn't a host name"]
}

test "a stray space in the zone is reported, though the child has it too" {
  expect report_when_agreed(parent_of(["ns.example.com"], zone: "example.com "))
    == [`parent.zone: example.com\032 has a byte that isn't visible ASCII`]
}

test "a zone needn't be a host name" {
  zone = each("_tcp.example.com", "0/25.2.0.192.in-addr.arpa", "com")
  expect report_when_agreed(parent_of(["ns.b.net"], zone: zone)) == []
  expect report_when_agreed(parent_of(["ns.b.net"], glue: ["192.0.2.1"], zone: ".")) == []
}

test "a zone is reported once for any bytes outside 33 to 126" {
  byte = each(0..256)
  zone = each("?a.com", "a.com?", "??.?").replace("?", "\\{byte.zero_pad(3)}")
  problem = "parent.zone: {name_of(zone)} has a byte that isn't visible ASCII"
  expect report_when_agreed(parent_of(["ns.b.net"], zone: zone))
    == if 33 <= byte <= 126 { [] } else { [problem] }
}

test "a zone that's beyond the limits is reported only as that" {
  expect report_when_agreed(parent_of(["ns.b.net"], zone: "a ..com")) == [
    "parent.zone.labels[1]: has 0 bytes, but must have 1 to 63",
    "child.zone.labels[1]: has 0 bytes, but must have 1 to 63",
  ]
}

test "the child's zone isn't judged" {
  expect report(parent_of(["ns.b.net"]), child_of(["ns.b.net"], zone: "example.com "))
    == [`child.zone: is example.com\032, but the parent delegates example.com`]
}

data Request { zone: Name, hosts: List<Name> }

Request is Checked { hosts as [Rule.items(min: 2, max: 13)] }

Request is ParentRecord {
  name_servers_field = "hosts"
  glue_field = "hosts"

  fn as_parent(self) -> Parent { Parent { zone: @zone, ttl: 3600, name_servers: @hosts } }
}

test "one server doesn't pass for several, however it's spelled" {
  hosts: List<Name> = [Name("ns.b.net"), Name("NS.B.net."), Name("ns.b.net")]
  child = child_of(["ns.b.net", "ns.b.net"])
  expect report(Request { zone: Name("example.com"), hosts }, child) == [
    "parent.hosts[1]: ns.b.net is listed more than once",
    "parent.hosts[2]: ns.b.net is listed more than once",
  ]
}

type Deduplicated = distinct Request

Deduplicated is ParentRecord {
  name_servers_field = "hosts"
  glue_field = "hosts"

  fn as_parent(self) -> Parent {
    Parent { ..@value.as_parent(), name_servers: Set.of(@value.hosts).keys() }
  }
}

test "a repeat that the conversion removes is no problem, though a rule has counted it" {
  request = Request { zone: Name("example.com"), hosts: [Name("ns.b.net"), Name("NS.B.net.")] }
  expect report(Deduplicated(request), child_of(keys: [key])) == []
}

test "a repeated name server needn't be next to the first" {
  expect report_when_agreed(parent_of(["a.b.net", "c.b.net", "a.b.net"]))
    == ["parent.name_servers[2]: a.b.net is listed more than once"]
}

test "glue may be repeated" {
  expect report_when_agreed(parent_of(["ns.example.com"], glue: ["192.0.2.1", "192.0.2.1"])) == []
}

fn unreachable(index: Int, address: Str) -> Text {
  "parent.glue[{index}]: the glue for ns.example.com has the address {address}, which can't be reached"
}

test "glue that leads nowhere is reported, and still counts as glue" {
  glue = ["10.0.0.1", "127.0.0.1", "2001:db8::1", "fe80::1", "0.0.0.1", "2002:7f00:1::1"]
  expect report_when_agreed(parent_of(["ns.example.com"], glue: glue))
    == [unreachable(1, "127.0.0.1"), unreachable(3, "fe80::1"), unreachable(5, "2002:7f00:1::1")]
  expect report_when_agreed(parent_of(["ns.example.com"], glue: ["127.0.0.1"]))
    == [unreachable(0, "127.0.0.1")]
}

test "unreachable glue is reported with its own address, and not the IPv4 one that it carries" {
  glue = ["::FFFF:7f00:1", "64:ff9b::169.254.0.1", "::ffff:192.0.2.1"]
  expect report_when_agreed(parent_of(["ns.example.com"], glue: glue))
    == [unreachable(0, "::ffff:127.0.0.1"), unreachable(1, "64:ff9b::a9fe:1")]
}

fn expect_glue(text: Str, is_reported: Bool) {
  parent = parent_of(["ns.example.com"], glue: [text])
  expect report_when_agreed(parent)
    == if is_reported { [unreachable(0, "{parent.glue[0].address}")] } else { [] }
}

// An IPv4 address, and each way that an IPv6 one can carry it.
fn forms_of(text: Str) -> List<Text> {
  some(:v4(bits)) = addr.parse(text) else panic("not an IPv4 address")
  groups = "{Int(bits >> 16).hex(4)}:{Int(bits & 0xffff).hex(4)}"
  [text, "::ffff:{text}", "64:ff9b::{text}", "2002:{groups}::", "2002:{groups}:ffff::1"]
}

test "glue at either end of an unreachable IPv4 range is reported, however it's carried" {
  text = each(
    "0.0.0.0",
    "127.0.0.0",
    "127.255.255.255",
    "169.254.0.0",
    "169.254.169.254",
    "169.254.255.255",
    "224.0.0.0",
    "239.255.255.255",
  )

  for form in forms_of(text) { expect_glue(form, is_reported: true) }
}

test "glue just outside an unreachable IPv4 range passes, as does a private or documentation address" {
  text = each(
    "0.0.0.1",
    "126.255.255.255",
    "128.0.0.0",
    "169.253.255.255",
    "169.255.0.0",
    "223.255.255.255",
    "240.0.0.0",
    "255.255.255.255",
    "10.0.0.1",
    "172.16.0.1",
    "192.168.0.1",
    "192.0.2.1",
  )

  for form in forms_of(text) { expect_glue(form, is_reported: false) }
}

const ones = "ffff:ffff:ffff:ffff:ffff:ffff:ffff"

test "glue at either end of an unreachable IPv6 range is reported" {
  expect_glue(
    each("::", "::1", "fe80::", "febf:{ones}", "ff00::", "ffff:{ones}"),
    is_reported: true,
  )
}

test "glue just outside an unreachable IPv6 range passes, as does IPv4 that's carried in another way" {
  text = each(
    "::2",
    "0:0:0:1::1",
    "fe7f:{ones}",
    "fec0::",
    "feff:{ones}",
    "fd00::1",
    "2001:db8::1",
    "::127.0.0.1",
    "::fffe:127.0.0.1",
    "::1:ffff:127.0.0.1",
    "64:ff9b::1:127.0.0.1",
    "64:ff9b:1::127.0.0.1",
    "2003:7f00:1::",
    "2002:c000:201::127.0.0.1",
  )

  expect_glue(text, is_reported: false)
}

test "the child's addresses aren't judged" {
  child = child_of(["ns.example.com"], addresses: ["192.0.2.1", "::1"])
  expect report(parent_of(["ns.example.com"], glue: ["192.0.2.1"]), child)
    == ["child.addresses[1]: the glue for ns.example.com lacks the address ::1"]
}

// Its conversion skips a text that doesn't read, and may forget them all.
data Lossy { zone: Name, hosts: List<Name> = [], signers: List<Text>, forgets: Bool = false }

Lossy is ParentRecord {
  name_servers_field = "hosts"
  glue_field = "hosts"
  ds_field = "signers"

  fn as_parent(self) -> Parent {
    Parent {
      ..parent_of(),
      ds: if @forgets { [] } else { @signers.filter_map(text => Ds.read(text)) },
    }
  }
}

const lossy = Lossy { zone: name_of("example.com"), signers: ["3613 15 2 ABC", wrong] }

test "a DS that the conversion skips is reported, and the rest are still checked" {
  expect report(lossy, child_of(keys: [key]))
    == ["parent.signers: the conversion kept 1 of 2 DS records", "parent.signers: {wrong_digest}"]
}

test "a conversion that forgets all the DS records is reported" {
  expect report(Lossy { ..lossy, forgets: true }, child_of(keys: [key]))
    == ["parent.signers: the conversion kept 0 of 2 DS records"]
}

type Unlisted = distinct Lossy

Unlisted is ParentRecord {
  name_servers_field = "hosts"
  glue_field = "hosts"

  fn as_parent(self) -> Parent { @value.as_parent() }
}

test "DS records aren't counted if the record doesn't name their list" {
  expect report(Unlisted(Lossy { ..lossy, forgets: true }), child_of(keys: [key])) == []
}

test "a conversion may drop items from any list but that of DS records" {
  hosts: List<Name> = [Name("ns.a.net"), Name("ns.b.net")]
  expect report(Lossy { ..lossy, hosts, signers: [good] }, child_of(keys: [key])) == []
}

data Nested { zone: Name, hosts: List<Name> = [], dnssec: Dnssec? }
data Dnssec { entries: List<Entry> }
data Entry { ds: Ds }

Nested is ParentRecord {
  name_servers_field = "hosts"
  glue_field = "hosts"
  ds_field = "dnssec.entries"

  fn as_parent(self) -> Parent { parent_of() }
}

test "a list of DS records inside an optional is counted, and has no items if it's absent" {
  zone = Name("example.com")
  dnssec = Dnssec { entries: [Entry { ds: ds_of(good) }] }
  expect report(Nested { zone, dnssec }, child_of(keys: [key]))
    == ["parent.dnssec.entries: the conversion kept 0 of 1 DS records"]
  expect report(Nested { zone, dnssec: none }, child_of(keys: [key])) == []
}

// Its conversion returns `parent`, whatever its other fields hold.
data Detached { domain: Name, hosts: List<Name>, signers: List<Text>, parent: Parent }

Detached is Checked { skip parent }

Detached is ParentRecord {
  zone_field = "domain"
  name_servers_field = "hosts"
  glue_field = "hosts"
  ds_field = "signers"

  fn as_parent(self) -> Parent { @parent }
}

test "a conversion that puts one DS in place of another isn't noticed" {
  parent = parent_of(ds: [good])
  detached = Detached { domain: parent.zone, hosts: parent.name_servers, signers: [wrong], parent }
  expect report(detached, child_of(keys: [key])) == []
}

test "the DS records are judged too few by their count alone" (drawn: Drawn, items: List<DrawnDs>) {
  parent = drawn.parent()
  keyring = Keyring { zone: drawn.zone(), signers: items.map(it => it.signer()), parent }
  problem = "parent.signers: the conversion kept {parent.ds.size} of {items.size} DS records"
  expect report(keyring, drawn.child()).filter(line => line.contains("the conversion kept"))
    == if parent.ds.size < items.size { [problem] } else { [] }
}

test "the defects come before the disagreements, and hide none of them" {
  zone = "bücher.example"
  glue = parent_of(["ns.b.net"], glue: ["0.0.0.0"]).glue
  parent = Parent { ..parent_of(["@", "@"], zone: zone), glue }
  expect report(parent, child_of(["@", "ns2"], zone: zone)) == [
    `parent.zone: b\195\188cher.example has a byte that isn't visible ASCII`,
    "parent.name_servers[0]: @ isn't a host name",
    "parent.name_servers[1]: @ isn't a host name",
    "parent.name_servers[1]: @ is listed more than once",
    "parent.glue[0]: the glue for ns.b.net has the address 0.0.0.0, which can't be reached",
    "child.name_servers[1]: the parent doesn't list ns2 as a name server",
    "parent.glue[0]: the glue for ns.b.net is extra, since that's outside the zone",
  ]
}

test "the five kinds of defect come in order, and a program can tell them apart" {
  parent = Parent { ..parent_of(["@", "@"], glue: ["::"], zone: "a b"), ttl: -1 }
  hosts: List<Name> = [Name("@"), Name("ns.b.net")]
  detached = Detached { domain: Name("example.com"), hosts, signers: [""], parent }
  problems = delegation.check(detached, child_like(parent))
  expect problems.map(problem => ("{problem.place}", problem.fault)) == [
    ("parent", :beyond_limit(:bad_ttl(-1))),
    ("parent.domain", :invisible_byte(Name("a b"))),
    ("parent.hosts[0]", :not_a_host_name(Name("@"))),
    ("parent.hosts", :not_a_host_name(Name("@"))),
    ("parent.hosts", :repeated_name_server(Name("@"))),
    ("parent.hosts", :unreachable_glue(Name("@"), addr.Addr.v6(0, 0))),
    ("parent.signers", :dropped_ds(0, 1)),
    ("parent.hosts", :extra_glue(Name("@"))),
  ]

  expect delegation.check_fields(detached, "it") == []
  expect delegation.check_fields(Parent { ..parent, ttl: 0 }, "it") == []
}
