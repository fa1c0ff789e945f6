// Checks a delegation whose every entry has a defect, which would take minutes if each name server
// were compared with all those before it.
import addr { Addr }
import delegation { AddressRecord, Child, Name, Parent, ParentRecord }

const count = 200_000

data Request { zone: Name, hosts: List<Text>, glue: List<AddressRecord>, signers: List<Text> }

// It forgets the DS records.
Request is ParentRecord {
  name_servers_field = "hosts"
  ds_field = "signers"

  fn as_parent(self) -> Parent {
    name_servers = @hosts.map(host => Name.read(host) else panic("a bad escape"))
    Parent { zone: @zone, ttl: 60, name_servers, glue: @glue }
  }
}

fn main() -> u8 {
  // Each host is in the zone, so it has the zone's space. The second half repeats the first.
  zone = Name("example.com ")
  hosts = List.filled_by(count, n => "ns{n % (count / 2)}.example.com ")
  glue = List.filled_by(count, n => AddressRecord {
    name: Name(hosts[n]),
    ttl: 60,
    address: Addr.v4(u32(0x7f00_0000 + n)),
  })

  request = Request { zone, hosts, glue, signers: List.filled_by(count, n => "{n}") }
  child = Child { zone, ttl: 60, name_servers: glue.map(record => record.name), addresses: glue }
  problems = delegation.check(request, child)
  at_items = problems.count(problem => problem.place.steps.last() is some(:item(_)))
  Console.print("{problems.size} defects, and {at_items} of them at an item")

  is_right = problems.count(problem => problem.fault is :invisible_byte(_)) == 1
    and problems.count(problem => problem.fault is :not_a_host_name(_)) == count
    and problems.count(problem => problem.fault is :repeated_name_server(_)) == count / 2
    and problems.count(problem => problem.fault is :unreachable_glue(_, _)) == count
    and problems.count(problem => problem.fault == :dropped_ds(0, count)) == 1
    and at_items == 2 * count + count / 2
    and problems.size == at_items + 2
  if is_right { 0 } else { 1 }
}
