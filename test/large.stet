// Checks a far larger delegation than a DNS message could hold, which would take minutes if each
// name were compared with every other.
import addr { Addr }
import delegation { AddressRecord, Child, Name, Parent }

const count = 200_000

fn main() -> u8 {
  zone = Name("example.com")
  var records = List<AddressRecord>()
  for n in 0..count {
    records.push(AddressRecord {
      name: Name("ns{n}.example.com"),
      ttl: 60,
      address: Addr.v4(u32(n)),
    })
  }

  name_servers = records.map(record => record.name)
  parent = Parent { zone, ttl: 60, name_servers, glue: records }
  child = Child { zone, ttl: 60, name_servers: name_servers.reversed(), addresses: records }

  when_sound = delegation.check(parent, child).size
  without_glue = delegation.check(Parent { ..parent, glue: [] }, child).size
  Console.print("{when_sound} problems, and {without_glue} without glue")
  if when_sound == 0 and without_glue == count { 0 } else { 1 }
}
