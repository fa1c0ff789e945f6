// What would break a delegation even if the child agreed with it. Only the parent's side is judged.
import addr { Addr }
import ./entries { entry_place, problems_in }
import ./fields { Checked }
import ./limits { is_sound_name, is_within_limits }
import ./names { Label, Name }
import ./problems { Fault, Problem }
import ./records { Layout, Parent, gives }
import ./reporting { is_repeat, parent_subjects, repeats_at, reports_exactly }

// Returns the defects of what the parent's record converts to.
pub fn defects(parent: Parent, layout: Layout<any Checked>) -> List<Problem> {
  claim reports_exactly(
    result,
    fault => has_defect(parent, layout, fault),
    problem => parent_subjects(parent, layout, problem),
  )

  zone_defects(parent, layout)
    + host_name_defects(parent, layout)
    + repeat_defects(parent, layout)
    + glue_defects(parent, layout)
    + ds_defects(parent, layout)
}

fn zone_defects(parent: Parent, layout: Layout<any Checked>) -> List<Problem> {
  // A name that's beyond the limits has been reported as that already.
  if is_visible(parent.zone) or not is_within_limits(parent.zone) { return [] }
  [Problem { place: layout.zone, fault: :invisible_byte(parent.zone) }]
}

fn is_visible(name: Name) -> Bool {
  claim result == is_visible_ascii(name)

  name.labels.all(label => label.all(byte => byte is '!'..='~'))
}

fn host_name_defects(parent: Parent, layout: Layout<any Checked>) -> List<Problem> {
  claim reports_exactly(
    result,
    fault => fault is :not_a_host_name(_) and has_defect(parent, layout, fault),
    problem => parent_subjects(parent, layout, problem),
  )

  problems_in(parent.name_servers, layout.name_servers, server => {
    if is_host_name(server) or not is_within_limits(server) { return none }
    :not_a_host_name(server)
  })
}

// A last label that's all digits would let an IPv4 address pass for a name.
fn is_host_name(name: Name) -> Bool {
  claim result == can_name_a_host(name)

  name.labels.size >= 2
    and name.labels.all(is_host_label)
    and not name.labels[name.labels.size - 1].all(byte => byte.is_digit())
}

fn is_host_label(label: Label) -> Bool {
  label.all(byte => byte.is_letter() or byte.is_digit() or byte == '-')
}

fn repeat_defects(parent: Parent, layout: Layout<any Checked>) -> List<Problem> {
  claim reports_exactly(
    result,
    fault => fault is :repeated_name_server(_) and has_defect(parent, layout, fault),
    problem => parent_subjects(parent, layout, problem),
  )

  // This can't use `problems_in`, which judges each entry without regard to those before it.
  servers = parent.name_servers
  var seen = Set<read Name>(), problems = List<Problem>()
  for index, server in servers {
    invariant every name: Name { seen.has(name) == servers[..index].has(name) }
    invariant reports_exactly(
      problems,
      fault => fault is :repeated_name_server(name) and has_repeat(servers, index, name),
      problem => repeats_at(servers, index, layout.name_servers, problem),
    )

    if not seen.add(server) {
      place = entry_place(layout.name_servers, index, servers.size, :name(server))
      problems.push(Problem { place, fault: :repeated_name_server(server) })
    }
  }

  problems
}

fn glue_defects(parent: Parent, layout: Layout<any Checked>) -> List<Problem> {
  claim reports_exactly(
    result,
    fault => fault is :unreachable_glue(_, _) and has_defect(parent, layout, fault),
    problem => parent_subjects(parent, layout, problem),
  )

  problems_in(parent.glue, layout.addresses, record => {
    if is_unreachable(record.address) {
      :unreachable_glue(record.name, record.address)
    } else {
      none
    }
  })
}

// These are the unspecified, loopback, link-local and multicast addresses.
const unreachable_nets: List<addr.Net> = addr.parse_nets(
  "0.0.0.0/32 127.0.0.0/8 169.254.0.0/16 224.0.0.0/4 ::/128 ::1/128 fe80::/10 ff00::/8"
)

// An IPv6 address that carries an IPv4 one is judged by that.
fn is_unreachable(address: Addr) -> Bool {
  claim result == leads_nowhere(address)

  destination = address.destination()
  unreachable_nets.any(net => net.contains_exact(destination))
}

// If the record names no list for its DS records, that list's size is 0, so nothing is reported.
fn ds_defects(parent: Parent, layout: Layout<any Checked>) -> List<Problem> {
  if parent.ds.size >= layout.ds.size { return [] }
  [Problem { place: layout.ds.place, fault: :dropped_ds(parent.ds.size, layout.ds.size) }]
}

// The rest is what the claims mean by a defect. It shares no code with the search above.

pub spec fn has_defect(parent: Parent, layout: Layout<any Checked>, fault: Fault) -> Bool {
  servers = parent.name_servers
  match fault {
    :invisible_byte(zone) =>
      zone == parent.zone and is_sound_name(zone) and not is_visible_ascii(zone)
    :not_a_host_name(name) =>
      servers.has(name) and is_sound_name(name) and not can_name_a_host(name)
    :repeated_name_server(name) => has_repeat(servers, servers.size, name)
    :unreachable_glue(name, address) => gives(parent.glue, name, address) and leads_nowhere(address)
    :dropped_ds(kept, listed) =>
      kept == parent.ds.size and listed == layout.ds.size and kept < listed
    else => false
  }
}

pub spec fn is_visible_ascii(name: Name) -> Bool {
  every label in name.labels {
    every byte in label { 33 <= byte <= 126 }
  }
}

pub spec fn can_name_a_host(name: Name) -> Bool {
  name.labels.size >= 2
    and (every label in name.labels {
      every byte in label { byte is 'a'..='z' | 'A'..='Z' | '0'..='9' | '-' }
    })
    and any byte in name.labels[name.labels.size - 1] { byte is not '0'..='9' }
}

// Whether the name is listed twice among the first `done` servers.
spec fn has_repeat(servers: [Name], done: Int, name: Name) -> Bool {
  any index in 0..done { is_repeat(servers, index, name) }
}

pub spec fn leads_nowhere(address: Addr) -> Bool {
  match address {
    :v4(bits) => ipv4_leads_nowhere(bits)
    :v6(high, low) => {
      first_group = high >> 48
      is_mapped = high == 0 and low >> 32 == 0xffff
      is_nat64 = high == 0x0064_ff9b_0000_0000 and low >> 32 == 0
      if is_mapped or is_nat64 { return ipv4_leads_nowhere(u32.wrap(low)) }
      if first_group == 0x2002 { return ipv4_leads_nowhere(u32.wrap(high >> 16)) }
      (high == 0 and low <= 1) or first_group is 0xfe80..=0xfebf | 0xff00..=0xffff
    }
  }
}

spec fn ipv4_leads_nowhere(bits: u32) -> Bool {
  first = bits >> 24
  second = (bits >> 16) % 256
  bits == 0 or first == 127 or (first == 169 and second == 254) or 224 <= first <= 239
}
