// What would break a delegation even if the child agreed with it. Only the parent's side is judged.
import addr { Addr }
import ./agreement { problems_in }
import ./fields { Checked }
import ./limits { is_within_limits }
import ./names { Label, Name }
import ./problems { Fault, Problem }
import ./records { Layout, Parent }

// Returns the defects of what the parent's record converts to.
pub fn defects(parent: Parent, layout: Layout<any Checked>) -> List<Problem> {
  zone_defects(parent, layout)
    + host_name_defects(parent, layout)
    + repeat_defects(parent, layout)
    + glue_defects(parent, layout)
    + ds_defects(parent, layout)
}

fn zone_defects(parent: Parent, layout: Layout<any Checked>) -> List<Problem> {
  // A name that's beyond the limits has been reported as that already.
  if is_visible(parent.zone) or not is_within_limits(parent.zone) { return [] }
  [Problem { place: layout.zone, fault: :invisible_byte(parent.zone) }]
}

fn is_visible(name: Name) -> Bool {
  name.labels.all(label => label.all(byte => byte is '!'..='~'))
}

fn host_name_defects(parent: Parent, layout: Layout<any Checked>) -> List<Problem> {
  problems_in(parent.name_servers, layout.name_servers, server => {
    if is_host_name(server) or not is_within_limits(server) { return none }
    :not_a_host_name(server)
  })
}

// A last label that's all digits would let an IPv4 address pass for a name.
fn is_host_name(name: Name) -> Bool {
  name.labels.size >= 2
    and name.labels.all(is_host_label)
    and not name.labels[name.labels.size - 1].all(byte => byte.is_digit())
}

fn is_host_label(label: Label) -> Bool {
  label.all(byte => byte.is_letter() or byte.is_digit() or byte == '-')
}

fn repeat_defects(parent: Parent, layout: Layout<any Checked>) -> List<Problem> {
  var seen = Set<Name>(), faults = List<Fault?>()
  for server in parent.name_servers {
    faults.push(if seen.add(server) { none } else { :repeated_name_server(server) })
  }

  problems_in(faults, layout.name_servers, fault => fault)
}

fn glue_defects(parent: Parent, layout: Layout<any Checked>) -> List<Problem> {
  problems_in(parent.glue, layout.addresses, record => {
    if is_unreachable(record.address) {
      :unreachable_glue(record.name, record.address)
    } else {
      none
    }
  })
}

// These are the unspecified, loopback, link-local and multicast addresses.
const unreachable_nets: List<addr.Net> = addr.parse_nets(
  "0.0.0.0/32 127.0.0.0/8 169.254.0.0/16 224.0.0.0/4 ::/128 ::1/128 fe80::/10 ff00::/8"
)

// An IPv6 address that carries an IPv4 one is judged by that.
fn is_unreachable(address: Addr) -> Bool {
  destination = address.destination()
  unreachable_nets.any(net => net.contains_exact(destination))
}

// If the record names no list for its DS records, that list's size is 0, so nothing is reported.
fn ds_defects(parent: Parent, layout: Layout<any Checked>) -> List<Problem> {
  if parent.ds.size >= layout.ds.size { return [] }
  [Problem { place: layout.ds.place, fault: :dropped_ds(parent.ds.size, layout.ds.size) }]
}
