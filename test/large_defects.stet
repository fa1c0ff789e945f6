// Checks a delegation whose every entry has a defect, which would take minutes if each name server
// were compared with all those before it.
import addr { Addr }
import delegation { AddressRecord, Child, Name, Parent, ParentRecord }
import ./verdicts { count_at_items, exit_code, verdict }

const count = 200_000

data Request { zone: Name, hosts: List<Text>, glue: List<AddressRecord>, signers: List<Text> }

// It forgets the DS records.
Request is ParentRecord {
  name_servers_field = "hosts"
  ds_field = "signers"

  fn as_parent(self) -> Parent {
    name_servers = @hosts.map(host => Name.read(host) else panic("a bad escape"))
    Parent { zone: @zone, ttl: 60, name_servers, glue: @glue }
  }
}

fn main() -> u8 {
  // Each host is in the zone, so it has the zone's space. The second half repeats the first.
  zone = Name("example.com ")
  hosts = List.filled_by(count, n => "ns{n % (count / 2)}.example.com ")
  glue = List.filled_by(count, n => AddressRecord {
    name: Name(hosts[n]),
    ttl: 60,
    address: Addr.v4(u32(0x7f00_0000 + n)),
  })

  request = Request { zone, hosts, glue, signers: List.filled_by(count, n => "{n}") }
  child = Child { zone, ttl: 60, name_servers: glue.map(record => record.name), addresses: glue }
  problems = delegation.check(request, child)
  exit_code([
    verdict("zones with a space", problems.count(it => it.fault is :invisible_byte(_)), 1),
    verdict("bad host names", problems.count(it => it.fault is :not_a_host_name(_)), count),
    verdict("repeats", problems.count(it => it.fault is :repeated_name_server(_)), count / 2),
    verdict("bad addresses", problems.count(it => it.fault is :unreachable_glue(_, _)), count),
    verdict("dropped DS lists", problems.count(it => it.fault == :dropped_ds(0, count)), 1),
    verdict("defects at an item", count_at_items(problems), 2 * count + count / 2),
    verdict("problems in all", problems.size, 2 * count + count / 2 + 2),
  ])
}
