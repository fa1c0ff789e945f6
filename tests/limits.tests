// What a conversion returns is held to DNS's own limits, however a record keeps it.
import addr { Addr }
import delegation { AddressRecord, Checked, Child, ChildRecord, Name, Parent, ParentRecord, Rule }
import ./helpers { address_of, child_of, name_of, report }
import ./own_records { Host, Order, Texts }

const empty_label = "has a label of 0 bytes, but a label must have 1 to 63"
const address = Addr.v4(0xc000_0201)

test "names that are kept as texts, and a time-to-live with no rule, are held to the limits" {
  long = "x".repeat(300) + ".net"
  texts = Texts { zone: "a..com", ttl: -5, hosts: ["ns.b.net", long] }
  expect report(texts, texts) == ["parent", "child"].flat_map(side => [
    "{side}.zone: a..com {empty_label}",
    "{side}: has a time-to-live of -5, but that must be 0 to 2147483647",
    "{side}.hosts[1]: {long} has 306 bytes, but a name must have at most 255",
    "{side}.hosts[1]: {long} has a label of 300 bytes, but a label must have 1 to 63",
  ])
}

test "a converted name or time-to-live may be at DNS's limit" {
  longest = [63, 63, 63, 61].map(size => "x".repeat(size)).join(".")
  parent = Texts { ttl: 0, hosts: [longest] }
  child = Texts { ttl: 2_147_483_647, hosts: [longest] }
  expect report(parent, child) == []
  expect report(Texts { ..parent, hosts: ["{longest}x"] }, Texts { ..child, hosts: ["{longest}x"] })
    == [
      "parent.hosts[0]: {longest}x has 256 bytes, but a name must have at most 255",
      "child.hosts[0]: {longest}x has 256 bytes, but a name must have at most 255",
    ]
}

test "a bad name that no item holds is put at the whole field" {
  expect report(Texts { hosts: ["ns1", ""], suffix: ".b.net" }, child_of(["ns1.b.net"])) == [
    "parent.hosts: .b.net {empty_label}",
    "parent.hosts: the child doesn't list .b.net as a name server",
  ]
}

test "a bad name is reported where it first comes, and a disagreement at each entry" {
  expect report(Texts { hosts: ["ns.b.net", "", ""] }, child_of(["ns.b.net"])) == [
    `parent.hosts[1]: "" ` + empty_label,
    `parent.hosts[2]: "" is listed more than once`,
    `parent.hosts[1]: the child doesn't list "" as a name server`,
    `parent.hosts[2]: the child doesn't list "" as a name server`,
  ]
}

data Ruled { zone: Name, ttl: Int, hosts: List<Text> }

Ruled is Checked {
  ttl as [Rule.number(min: 300, max: 172_800)]
  hosts as [Rule.bytes(max: 20)]
}

Ruled is ParentRecord {
  name_servers_field = "hosts"
  glue_field = "hosts"

  fn as_parent(self) -> Parent {
    Parent { zone: @zone, ttl: @ttl, name_servers: @hosts.map(host => name_of(host)) }
  }
}

test "what a record's own rules have reported isn't reported again" {
  parent = Ruled { zone: Name("a..com"), ttl: -5, hosts: ["ns.b.net"] }
  expect report(parent, child_of(["ns.b.net"], zone: "a..com")) == [
    "parent.zone.labels[1]: has 0 bytes, but must have 1 to 63",
    "parent.ttl: is -5, but must be 300 to 172800",
    "child.zone.labels[1]: has 0 bytes, but must have 1 to 63",
  ]
}

test "a rule on a text is another rule, and the child's Name excuses nothing in the parent" {
  host = "x".repeat(64) + "..net"
  expect report(Ruled { zone: Name("example.com"), ttl: 3600, hosts: [host] }, child_of([host]))
    == [
      "parent.hosts[0]: has 69 bytes, but must have at most 20",
      "child.name_servers[0].labels[0]: has 64 bytes, but must have 1 to 63",
      "child.name_servers[0].labels[1]: has 0 bytes, but must have 1 to 63",
      "parent.hosts[0]: {host} has a label of 64 bytes, but a label must have 1 to 63",
    ]
}

test "a name server's bad name isn't reported again for its addresses" {
  host = Host<Text> { name: "ns..example.com", addresses: [address, Addr.v4(0xc000_0202)] }
  order = Order<Text> { zone: "example.com", hosts: [host] }
  expect report(order, order) == [
    "parent.hosts[0]: ns..example.com {empty_label}",
    "child.hosts[0]: ns..example.com {empty_label}",
  ]
}

test "a bad time-to-live of glue is put at its host" {
  host = Host<Text> { name: "ns1.example.com", ttl: 2_147_483_648, addresses: [address] }
  order = Order<Text> { zone: "example.com", hosts: [host] }
  expect report(order, child_of([host.name], ["{address}"]))
    == ["parent.hosts[0]: has a time-to-live of 2147483648, but that must be 0 to 2147483647"]
}

data Glue { name: Name, ttl: Int, address: Addr }
data Glued { zone: Name, name_servers: List<Name>, glue: List<Glue> }

Glue is Checked { ttl as [Rule.number(min: 300, max: 172_800)] }

Glued is ParentRecord {
  fn as_parent(self) -> Parent {
    glue = @glue.map(it => AddressRecord { name: it.name, ttl: it.ttl, address: it.address })
    Parent { zone: @zone, ttl: 3600, name_servers: @name_servers, glue }
  }
}

test "a glue type of one's own can have a tighter limit on its time-to-live" {
  name = Name("ns.example.com")
  glue: List<Glue> = [
    Glue { name, ttl: 0, address: address_of("192.0.2.1") },
    Glue { name, ttl: -1, address: address_of("192.0.2.2") },
  ]

  parent = Glued { zone: Name("example.com"), name_servers: [name], glue }
  expect report(parent, child_of(["ns.example.com"], ["192.0.2.1", "192.0.2.2"])) == [
    "parent.glue[0].ttl: is 0, but must be 300 to 172800",
    "parent.glue[1].ttl: is -1, but must be 300 to 172800",
  ]
}

test "a record's own rules are all that `check_fields` checks" {
  expect delegation.check_fields(Texts { zone: "a..com", ttl: -5, hosts: [""] }, "it") == []
}

// With so few values, the same one often comes twice. Each says for itself what's wrong with it.
table Spelling | text: Str         | size: Int? | label: Int? {
  sound        | "ns.example.com"  | none       | none
  empty        | "a..example.com"  | none       | 0
  shouted      | "A..Example.COM." | none       | 0
  trailing     | "x.X.."           | none       | 0
  wide         | wide_text         | none       | 64
  long         | long_text         | 257        | none
  worst        | worst_text        | 304        | 300
}

const wide_text = "x".repeat(64) + "..net"
const long_text = "x.".repeat(128)
const worst_text = "x".repeat(300) + "..."

table Seconds | count: Int    | is_bad: Bool {
  zero        | 0             | false
  most        | 2_147_483_647 | false
  below       | -1            | true
  above       | 2_147_483_648 | true
}

data Drawn {
  zone: Spelling,
  ttl: Seconds,
  servers: List<Spelling>,
  records: List<(Spelling, Seconds)>,
  checked_name: Spelling?,
  skipped_name: Spelling,
  ruled_number: Seconds,
  free_number: Seconds,
}

data Kept {
  domain: Text,
  ttl: Int,
  servers: List<Text>,
  records: List<(Text, Int)>,
  checked_name: Name?,
  skipped_name: Name,
  ruled_number: Int,
  free_number: Int,
}

Kept is Checked {
  servers as [Rule.bytes(max: 20)]
  ruled_number as [Rule.number(max: 9)]
  skip skipped_name
}

Kept is ParentRecord {
  zone_field = "domain"
  name_servers_field = "servers"
  glue_field = "records"

  fn as_parent(self) -> Parent {
    glue = @records.map(((text, ttl)) => AddressRecord { name: name_of(text), ttl, address })
    Parent {
      zone: name_of(@domain),
      ttl: @ttl,
      name_servers: @servers.map(it => name_of(it)),
      glue,
    }
  }
}

Kept is ChildRecord {
  zone_field = "domain"
  name_servers_field = "servers"
  addresses_field = "records"

  fn as_child(self) -> Child {
    parent = @as_parent()
    Child {
      zone: parent.zone,
      ttl: @ttl,
      name_servers: parent.name_servers,
      addresses: parent.glue,
    }
  }
}

test "what's beyond the limits is what a check by hand finds" (parent: Drawn, child: Drawn) {
  problems = delegation.check(kept(parent), kept(child))
  expect problems.filter(it => it.fault is :beyond_limit(_)).map(it => "{it}")
    == by_hand(parent, "parent") + by_hand(child, "child")

  groups = problems.map(it => match it.fault {
    :broken_rule(_, _) => 0
    :beyond_limit(_) => 1
    else => 2
  })

  expect groups.is_sorted()
}

fn kept(drawn: Drawn) -> Kept {
  Kept {
    domain: drawn.zone.text,
    ttl: drawn.ttl.count,
    servers: drawn.servers.map(it => copy it.text),
    records: drawn.records.map(((name, ttl)) => (copy name.text, ttl.count)),
    checked_name: drawn.checked_name.map(it => name_of(it.text)),
    skipped_name: name_of(drawn.skipped_name.text),
    ruled_number: drawn.ruled_number.count,
    free_number: drawn.free_number.count,
  }
}

fn by_hand(drawn: Drawn, root: Str) -> List<Text> {
  var names = List<Name>(), numbers = List<Seconds>()
  if drawn.checked_name is some(name) { names.push(name_of(name.text)) }
  if drawn.ruled_number.count > 9 { numbers.push(drawn.ruled_number) }

  var lines = name_by_hand("{root}.domain", drawn.zone, edit names)
  lines += ttl_by_hand(root, drawn.ttl, edit numbers)
  for i, name in drawn.servers {
    lines += name_by_hand("{root}.servers[{i}]", name, edit names)
  }

  for i, (name, ttl) in drawn.records {
    lines += name_by_hand("{root}.records[{i}]", name, edit names)
    lines += ttl_by_hand("{root}.records[{i}]", ttl, edit numbers)
  }

  lines
}

fn name_by_hand(place: Str, spelling: Spelling, edit seen: List<Name>) -> List<Text> {
  name = name_of(spelling.text)
  if seen.has(name) { return [] }
  seen.push(name)

  var lines = List<Text>()
  if spelling.size is some(size) {
    lines.push("{place}: {name} has {size} bytes, but a name must have at most 255")
  }

  if spelling.label is some(size) {
    lines.push("{place}: {name} has a label of {size} bytes, but a label must have 1 to 63")
  }

  lines
}

fn ttl_by_hand(place: Str, ttl: Seconds, edit seen: List<Seconds>) -> List<Text> {
  if not ttl.is_bad or seen.has(ttl) { return [] }
  seen.push(ttl)
  ["{place}: has a time-to-live of {ttl.count}, but that must be 0 to 2147483647"]
}
