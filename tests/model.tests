// Compares `check` with a slow model that works on text. It covers what the proofs don't: each
// problem's place, and how many times it's reported.
import addr { Addr }
import delegation { AddressRecord, Child, Name, Parent, Problem }

// With so few names and addresses, the lists often overlap.
table Host | text: Str {
  root     | "."
  zone     | "example.com"
  near     | "ample.com."
  server   | "ns.example.com"
  shouted  | "NS.Example.COM."
  deeper   | "a.ns.example.com"
  neighbor | "ns.ample.com"
  broken   | "a..example.com"
}

type Ip = first | second
data Entry { host: Host, ip: Ip, has_bad_ttl: Bool }
data Side { zone: Host, has_bad_ttl: Bool, servers: List<Host>, entries: List<Entry> }

test "check agrees with the model" (parent: Side, child: Side) {
  expect checked(parent, child) == model(parent, child)
}

test "check agrees with the model when the sides are nearly alike" (side: Side, entry: Entry) {
  longer = Side { ..side, servers: side.servers + [entry.host], entries: side.entries + [entry] }
  expect checked(side, side) == model(side, side)
  expect checked(side, longer) == model(side, longer)
  expect checked(longer, side) == model(longer, side)
}

fn checked(parent: Side, child: Side) -> List<Text> {
  problems = delegation.check(
    Parent {
      zone: name_of(parent.zone),
      ttl: ttl(parent.has_bad_ttl),
      name_servers: parent.servers.map(name_of),
      glue: parent.entries.map(record_of),
    },
    Child {
      zone: name_of(child.zone),
      ttl: ttl(child.has_bad_ttl),
      name_servers: child.servers.map(name_of),
      addresses: child.entries.map(record_of),
    },
  )

  problems.map(summary).sorted()
}

fn name_of(host: Host) -> Name {
  Name(host.text) catch _ { panic("a bad escape") }
}

fn ttl(is_bad: Bool) -> Int {
  if is_bad { -1 } else { 60 }
}

fn record_of(entry: Entry) -> AddressRecord {
  address = Addr.v4(u32(entry.ip))
  AddressRecord { name: name_of(entry.host), ttl: ttl(entry.has_bad_ttl), address }
}

fn summary(problem: Problem) -> Text {
  kind = match problem.fault {
    :broken_rule(_, _) => "rule"
    :different_zone(_, _) => "zone"
    :no_name_servers => "empty"
    :not_listed_by_child(_) | :not_listed_by_parent(_) => "unmatched"
    :missing_glue(_) => "missing"
    :extra_glue(_) => "extra"
    :unused_glue(_) => "unused"
    :glue_not_in_child(_, _) | :address_not_in_glue(_, _) => "address"
  }

  "{problem.place} {kind}"
}

fn model(parent: Side, child: Side) -> List<Text> {
  var lines = model_rules(parent, "parent", "glue") + model_rules(child, "child", "addresses")
  if not is_same(parent.zone, child.zone) { lines.push("child.zone zone") }
  if parent.servers.is_empty() { lines.push("parent.name_servers empty") }

  for i, host in parent.servers {
    if not lists(child, host) { lines.push("parent.name_servers[{i}] unmatched") }
    if is_inside(host, parent.zone) and not has_entry(parent, host) {
      lines.push("parent.name_servers[{i}] missing")
    }
  }

  for i, host in child.servers {
    if not lists(parent, host) { lines.push("child.name_servers[{i}] unmatched") }
  }

  for i, entry in parent.entries {
    if not is_inside(entry.host, parent.zone) {
      lines.push("parent.glue[{i}] extra")
    } else if not lists(parent, entry.host) {
      lines.push("parent.glue[{i}] unused")
    } else if not has_address(child, entry) {
      lines.push("parent.glue[{i}] address")
    }
  }

  for i, entry in child.entries {
    needs_glue = lists(parent, entry.host) and is_inside(entry.host, parent.zone)
    if needs_glue and has_entry(parent, entry.host) and not has_address(parent, entry) {
      lines.push("child.addresses[{i}] address")
    }
  }

  lines.sorted()
}

fn model_rules(side: Side, root: Str, entries: Str) -> List<Text> {
  var lines = List<Text>()
  if side.zone == :broken { lines.push("{root}.zone.labels[1] rule") }
  if side.has_bad_ttl { lines.push("{root}.ttl rule") }
  for i, host in side.servers {
    if host == :broken { lines.push("{root}.name_servers[{i}].labels[1] rule") }
  }

  for i, entry in side.entries {
    if entry.host == :broken { lines.push("{root}.{entries}[{i}].name.labels[1] rule") }
    if entry.has_bad_ttl { lines.push("{root}.{entries}[{i}].ttl rule") }
  }

  lines
}

// With a dot before each label, a suffix of the text can only start where a label does.
fn dotted(host: Host) -> Text {
  if host == :root { "" } else { ".{host.text.trim_suffix(".").lower_ascii()}" }
}

fn is_same(a: Host, b: Host) -> Bool { dotted(a) == dotted(b) }
fn is_inside(host: Host, zone: Host) -> Bool { dotted(host).ends_with(dotted(zone)) }
fn lists(side: Side, host: Host) -> Bool { side.servers.any(server => is_same(server, host)) }
fn has_entry(side: Side, host: Host) -> Bool { side.entries.any(it => is_same(it.host, host)) }

fn has_address(side: Side, entry: Entry) -> Bool {
  side.entries.any(it => is_same(it.host, entry.host) and it.ip == entry.ip)
}
