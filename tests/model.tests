// Compares `check` with a slow model that works on text. The two have to give the same problems in
// the same order, each with its place, its names and its address.
import delegation {
  AddressRecord, Checked, Child, ChildRecord, Name, Parent, ParentRecord, Problem, Rule,
}
import ./helpers { address_of, name_of }

// With so few names and addresses, the lists often overlap.
table Host | text: Str {
  root     | "."
  zone     | "example.com"
  near     | "ample.com."
  server   | "ns.example.com"
  shouted  | "NS.Example.COM."
  deeper   | "a.ns.example.com"
  neighbor | "ns.ample.com"
  broken   | "a..example.com"
  spaced   | "ns.example.com "
}

table Ip   | text: Str {
  first    | "192.0.2.1"
  second   | "2001:db8::1"
  loopback | "127.0.0.1"
}

data Entry { host: Host, ip: Ip, has_bad_ttl: Bool }
data Side { zone: Host, has_bad_ttl: Bool, servers: List<Host>, entries: List<Entry> }

test "check agrees with the model" (parent: Side, child: Side) {
  expect checked(parent, child) == model(parent, child)
}

test "check agrees with the model when the sides are nearly alike" (side: Side, entry: Entry) {
  longer = Side { ..side, servers: side.servers + [entry.host], entries: side.entries + [entry] }
  expect checked(side, side) == model(side, side)
  expect checked(side, longer) == model(side, longer)
  expect checked(longer, side) == model(longer, side)
}

test "check agrees with the model on a registry's own records" (parent: Side, child: Side) {
  expect checked_as_own(parent, child) == model_of_own(parent, child)
}

test "check agrees with the model on own records that are nearly alike" (side: Side, entry: Entry) {
  longer = Side { ..side, servers: side.servers + [entry.host], entries: side.entries + [entry] }
  expect checked_as_own(side, side) == model_of_own(side, side)
  expect checked_as_own(side, longer) == model_of_own(side, longer)
  expect checked_as_own(longer, side) == model_of_own(longer, side)
}

// These have other names for their fields, another order, and other types around the lists.
data Registration { dns: Hosting, domain: Name }
data Hosting { records: List<AddressRecord>?, ttl: Int, hosts: List<Server> }
data Server { name: Name }
data Probe { answers: List<AddressRecord>, ns: Frozen<List<Name>>, apex: Name }

Hosting is Checked {
  ttl as [Rule.number(min: 60)]
  hosts as [Rule.items(max: 2)]
}

Registration is ParentRecord {
  zone_field = "domain"
  name_servers_field = "dns.hosts"
  glue_field = "dns.records"

  fn as_parent(self) -> Parent {
    // The bad time-to-live here isn't the record's own, so it breaks no field rule.
    Parent {
      zone: @domain,
      ttl: -1,
      name_servers: @dns.hosts.map(host => host.name),
      glue: @dns.records else [],
    }
  }
}

Probe is ChildRecord {
  zone_field = "apex"
  name_servers_field = "ns"
  addresses_field = "answers"

  fn as_child(self) -> Child {
    Child { zone: @apex, ttl: -1, name_servers: @ns.map(name => name), addresses: @answers }
  }
}

fn checked_as_own(parent: Side, child: Side) -> List<Text> {
  dns = Hosting {
    records: if parent.entries.is_empty() { none } else { parent.entries.map(Entry.record) },
    ttl: ttl(parent.has_bad_ttl),
    hosts: parent.servers.map(host => Server { name: name_of(host.text) }),
  }

  probe = Probe {
    answers: child.entries.map(Entry.record),
    ns: Frozen.of(child.servers.map(host => name_of(host.text))),
    apex: name_of(child.zone.text),
  }

  delegation.check(Registration { dns, domain: name_of(parent.zone.text) }, probe).map(summary)
}

// A conversion can return anything, so here a list's items are drawn apart from its entries. Each
// item mentions some hosts, in any of the ways that a record can.
type Way = name | text | optional | wrapped | in_list | in_record | skipped | bad_escape

data Mention { host: Host, way: Way }

data Drawn {
  zone: Host,
  servers: List<(Host, List<Mention>)>,
  entries: List<(Entry, List<Mention>)>,
  has_spare_server: Bool,
  has_spare_entry: Bool,
}

test "a disagreement is at an item only if that holds its name" (parent: Drawn, child: Drawn) {
  problems = delegation.check(listing_of(parent), listing_of(child))
  expect problems.filter(problem => problem.fault is not :broken_rule(_, _)).map(summary)
    == model_of_listings(parent, child)
}

test "an address problem is at an item only if that holds its name" (parent: Drawn, ips: List<Ip>) {
  var child = copy parent
  for i, ip in ips.first_items(child.entries.size) { child.entries[i].0.ip = ip }

  problems = delegation.check(listing_of(parent), listing_of(child))
  expect problems.filter(problem => problem.fault is not :broken_rule(_, _)).map(summary)
    == model_of_listings(parent, child)
}

type Spelling = distinct Text

type Part =
  | name(Name)
  | text(Text)
  | optional(absent: Name?, present: Name?)
  | wrapped(Int, Box<Spelling>)
  | in_list(Frozen<List<Part>>)
  | in_record(Remark)

data Remark { shown: (Bool, Name)?, hidden: Name }
data Item { parts: List<Part> }
data Listing { zone: Name, name_servers: List<Item>, records: Frozen<List<Item>>?, side: Side }

Remark is Checked { skip hidden }
Listing is Checked { skip side }

Listing is ParentRecord {
  glue_field = "records"

  fn as_parent(self) -> Parent { @side.parent() }
}

Listing is ChildRecord {
  addresses_field = "records"

  fn as_child(self) -> Child { @side.child() }
}

fn listing_of(drawn: Drawn) -> Listing {
  var name_servers = drawn.servers.map(((_, mentions)) => Item { parts: mentions.map(part_of) })
  var records = drawn.entries.map(((_, mentions)) => Item { parts: mentions.map(part_of) })
  if drawn.has_spare_server { name_servers.push(Item { parts: [] }) }
  if drawn.has_spare_entry { records.push(Item { parts: [] }) }
  Listing {
    zone: name_of(drawn.zone.text),
    name_servers,
    records: Frozen.of(records),
    side: side_of(drawn),
  }
}

fn part_of(mention: Mention) -> Part {
  name = name_of(mention.host.text)
  text = mention.host.text
  match mention.way {
    :name => :name(name)
    :text => :text(text)
    :optional => :optional(absent: none, present: name)
    :wrapped => :wrapped(0, Box.of(Spelling(text)))
    :in_list => :in_list(Frozen.of([Part.text("other.net"), Part.name(name)].list()))
    :in_record => :in_record(Remark { shown: (true, name), hidden: name })
    :skipped => :in_record(Remark { shown: none, hidden: name })
    :bad_escape => :text("{text}\\")
  }
}

fn side_of(drawn: Drawn) -> Side {
  Side {
    zone: drawn.zone,
    has_bad_ttl: false,
    servers: drawn.servers.map(((host, _)) => host),
    entries: drawn.entries.map(((entry, _)) => entry),
  }
}

fn model_of_listings(parent: Drawn, child: Drawn) -> List<Text> {
  lines = model_limits(parent, "parent")
    + model_limits(child, "child")
    + model_defects(side_of(parent))
    + model_comparison(side_of(parent), side_of(child))

  lines.map(line => {
    renamed = line.replace(".glue[", ".records[").replace(".addresses[", ".records[")
    model_place(model_place(renamed, parent, "parent"), child, "child")
  })
}

// There's one bad name and one bad time-to-live, and a Listing has no rule on a number.
fn model_limits(drawn: Drawn, root: Str) -> List<Text> {
  mentions = drawn.servers.flat_map(it => it.1) + drawn.entries.flat_map(it => it.1)
  var lines = List<Text>(), is_ttl_reported = false
  var is_name_reported = drawn.zone == :broken
    or mentions.any(
      it => it.host == :broken and it.way is :name | :optional | :in_list | :in_record
    )

  for i, (host, _) in drawn.servers {
    if host == :broken and not is_name_reported {
      lines.push("{root}.name_servers[{i}] label {shown(host)} 0")
      is_name_reported = true
    }
  }

  for i, (entry, _) in drawn.entries {
    if entry.host == :broken and not is_name_reported {
      lines.push("{root}.records[{i}] label {shown(entry.host)} 0")
      is_name_reported = true
    }

    if entry.has_bad_ttl and not is_ttl_reported {
      lines.push("{root}.records[{i}] ttl -1")
      is_ttl_reported = true
    }
  }

  lines
}

// Moves a line to the whole field, unless the lengths match and its item holds its entry's name.
fn model_place(line: Str, drawn: Drawn, root: Str) -> Text {
  var moved: Text = line
  for i, (host, mentions) in drawn.servers {
    if drawn.has_spare_server or not holds(mentions, host) {
      moved = moved.replace("{root}.name_servers[{i}]", "{root}.name_servers")
    }
  }

  for i, (entry, mentions) in drawn.entries {
    if drawn.has_spare_entry or not holds(mentions, entry.host) {
      moved = moved.replace("{root}.records[{i}]", "{root}.records")
    }
  }

  moved
}

fn holds(mentions: [Mention], host: Host) -> Bool {
  mentions.any(it => is_same(it.host, host) and it.way != :skipped and it.way != :bad_escape)
}

fn checked(parent: Side, child: Side) -> List<Text> {
  delegation.check(parent.parent(), child.child()).map(summary)
}

fn Side.parent(self) -> Parent {
  Parent {
    zone: name_of(@zone.text),
    ttl: ttl(@has_bad_ttl),
    name_servers: @servers.map(host => name_of(host.text)),
    glue: @entries.map(Entry.record),
  }
}

fn Side.child(self) -> Child {
  Child {
    zone: name_of(@zone.text),
    ttl: ttl(@has_bad_ttl),
    name_servers: @servers.map(host => name_of(host.text)),
    addresses: @entries.map(Entry.record),
  }
}

fn ttl(is_bad: Bool) -> Int {
  if is_bad { -1 } else { 60 }
}

fn Entry.record(self) -> AddressRecord {
  AddressRecord { name: name_of(@host.text), ttl: ttl(@has_bad_ttl), address: address_of(@ip.text) }
}

fn summary(problem: Problem) -> Text {
  fault = match problem.fault {
    :broken_rule(rule, found) => breach(rule, found)
    :beyond_limit(:long_name(name, size)) => "long {name} {size}"
    :beyond_limit(:bad_label(name, size)) => "label {name} {size}"
    :beyond_limit(:bad_ttl(seconds)) => "ttl {seconds}"
    :invisible_byte(zone) => "invisible {zone}"
    :not_a_host_name(name) => "no host {name}"
    :repeated_name_server(name) => "repeated {name}"
    :unreachable_glue(name, address) => "unreachable {name} {address}"
    :dropped_ds(kept, listed) => "kept {kept} of {listed}"
    :different_zone(parent, child) => "zone {parent} {child}"
    :no_name_servers => "empty"
    :not_listed_by_child(name) => "not in child {name}"
    :not_listed_by_parent(name) => "not in parent {name}"
    :missing_glue(name) => "missing {name}"
    :extra_glue(name) => "extra {name}"
    :unused_glue(name) => "unused {name}"
    :glue_not_in_child(name, address) => "not in child {name} {address}"
    :address_not_in_glue(name, address) => "not in glue {name} {address}"
    :bad_ds(ds, flaw) => "{flaw} {ds}"
  }

  "{problem.place} {fault}"
}

fn breach(rule: Rule, found: Int) -> Text { "{found} breaks {rule}" }

fn model(parent: Side, child: Side) -> List<Text> {
  model_rules(parent, "parent", "glue")
    + model_rules(child, "child", "addresses")
    + model_defects(parent)
    + model_comparison(parent, child)
}

fn model_of_own(parent: Side, child: Side) -> List<Text> {
  var lines = model_entries(parent.entries, "parent.dns.records")
  if parent.has_bad_ttl {
    lines.push("parent.dns.ttl {breach(Rule.number(min: 60), -1)}")
  }

  if parent.servers.size > 2 {
    lines.push("parent.dns.hosts {breach(Rule.items(max: 2), parent.servers.size)}")
  }

  for i, host in parent.servers { lines += model_name(host, "parent.dns.hosts[{i}].name") }
  lines += model_name(parent.zone, "parent.domain")
  lines += model_entries(child.entries, "child.answers")
  for i, host in child.servers { lines += model_name(host, "child.ns[{i}]") }
  lines += model_name(child.zone, "child.apex")

  // Both conversions give a time-to-live of -1, which a side's own rules may have reported.
  if not parent.has_bad_ttl and not parent.entries.any(entry => entry.has_bad_ttl) {
    lines.push("parent ttl -1")
  }

  if not child.entries.any(entry => entry.has_bad_ttl) { lines.push("child ttl -1") }

  lines + (model_defects(parent) + model_comparison(parent, child)).map(line => {
    line
      .replace("parent.zone", "parent.domain")
      .replace("parent.name_servers", "parent.dns.hosts")
      .replace("parent.glue", "parent.dns.records")
      .replace("child.zone", "child.apex")
      .replace("child.name_servers", "child.ns")
      .replace("child.addresses", "child.answers")
  })
}

fn model_defects(parent: Side) -> List<Text> {
  var lines = List<Text>()
  if parent.zone == :spaced { lines.push("parent.zone invisible {shown(parent.zone)}") }
  for i, host in parent.servers {
    if host is :root | :spaced { lines.push("parent.name_servers[{i}] no host {shown(host)}") }
  }

  for i, host in parent.servers {
    if parent.servers[..i].any(earlier => is_same(earlier, host)) {
      lines.push("parent.name_servers[{i}] repeated {shown(host)}")
    }
  }

  for i, entry in parent.entries {
    if entry.ip == :loopback {
      lines.push("parent.glue[{i}] unreachable {shown(entry.host)} {entry.ip.text}")
    }
  }

  lines
}

fn model_comparison(parent: Side, child: Side) -> List<Text> {
  var lines = List<Text>()
  if not is_same(parent.zone, child.zone) {
    lines.push("child.zone zone {shown(parent.zone)} {shown(child.zone)}")
  }

  if parent.servers.is_empty() { lines.push("parent.name_servers empty") }

  for i, host in parent.servers {
    if not lists(child, host) {
      lines.push("parent.name_servers[{i}] not in child {shown(host)}")
    }
  }

  for i, host in child.servers {
    if not lists(parent, host) {
      lines.push("child.name_servers[{i}] not in parent {shown(host)}")
    }
  }

  for i, host in parent.servers {
    if is_inside(host, parent.zone) and not has_entry(parent, host) {
      lines.push("parent.name_servers[{i}] missing {shown(host)}")
    }
  }

  for i, entry in parent.entries {
    if not is_inside(entry.host, parent.zone) {
      lines.push("parent.glue[{i}] extra {shown(entry.host)}")
    } else if not lists(parent, entry.host) {
      lines.push("parent.glue[{i}] unused {shown(entry.host)}")
    }
  }

  for i, entry in parent.entries {
    if is_compared(parent, entry.host) and not has_address(child, entry) {
      lines.push("parent.glue[{i}] not in child {shown(entry.host)} {entry.ip.text}")
    }
  }

  for i, entry in child.entries {
    if is_compared(parent, entry.host) and not has_address(parent, entry) {
      lines.push("child.addresses[{i}] not in glue {shown(entry.host)} {entry.ip.text}")
    }
  }

  lines
}

fn model_rules(side: Side, root: Str, entries: Str) -> List<Text> {
  var lines = model_name(side.zone, "{root}.zone") + model_ttl(side.has_bad_ttl, "{root}.ttl")
  for i, host in side.servers { lines += model_name(host, "{root}.name_servers[{i}]") }
  lines + model_entries(side.entries, "{root}.{entries}")
}

fn model_entries(entries: [Entry], place: Str) -> List<Text> {
  var lines = List<Text>()
  for i, entry in entries {
    lines += model_name(entry.host, "{place}[{i}].name")
    lines += model_ttl(entry.has_bad_ttl, "{place}[{i}].ttl")
  }

  lines
}

fn model_name(host: Host, place: Str) -> List<Text> {
  if host == :broken {
    ["{place}.labels[1] {breach(Rule.bytes(min: 1, max: 63), 0)}"]
  } else {
    []
  }
}

fn model_ttl(is_bad: Bool, place: Str) -> List<Text> {
  if is_bad {
    ["{place} {breach(Rule.number(min: 0, max: 2_147_483_647), -1)}"]
  } else {
    []
  }
}

fn shown(host: Host) -> Text {
  if host == :root { "." } else { dotted(host).trim_prefix(".").replace(" ", `\032`) }
}

// With a dot before each label, a suffix of the text can only start where a label does.
fn dotted(host: Host) -> Text {
  if host == :root { "" } else { ".{host.text.trim_suffix(".").lower_ascii()}" }
}

fn is_same(a: Host, b: Host) -> Bool { dotted(a) == dotted(b) }
fn is_inside(host: Host, zone: Host) -> Bool { dotted(host).ends_with(dotted(zone)) }
fn lists(side: Side, host: Host) -> Bool { side.servers.any(server => is_same(server, host)) }
fn has_entry(side: Side, host: Host) -> Bool { side.entries.any(it => is_same(it.host, host)) }

fn has_address(side: Side, entry: Entry) -> Bool {
  side.entries.any(it => is_same(it.host, entry.host) and it.ip == entry.ip)
}

fn is_compared(parent: Side, host: Host) -> Bool {
  lists(parent, host) and is_inside(host, parent.zone) and has_entry(parent, host)
}
