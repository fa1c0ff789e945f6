// Checks a far larger delegation than a DNS message could hold, which would take minutes if each
// name were compared with every other.
import addr { Addr }
import delegation { AddressRecord, Child, Name, Parent, ParentRecord }

const count = 200_000

data Host { name: Text, addresses: List<Addr> }
data Request { zone: Name, hosts: List<Host>, aliases: List<Alias> = [] }
type Alias = name(Name) | group(Group)
data Group { aliases: List<Alias> }

Request is ParentRecord {
  name_servers_field = "hosts"
  glue_field = "hosts"

  fn as_parent(self) -> Parent {
    var parent = Parent { zone: @zone, ttl: 60, name_servers: [] }
    for host in @hosts {
      name = Name(host.name) catch _ { panic("a bad escape") }
      for address in host.addresses { parent.glue.push(AddressRecord { name, ttl: 60, address }) }
      parent.name_servers.push(name)
    }

    parent
  }
}

fn main() -> u8 {
  zone = Name("example.com")
  var records = List<AddressRecord>()
  for n in 0..count {
    records.push(AddressRecord {
      name: Name("ns{n}.example.com"),
      ttl: 60,
      address: Addr.v4(u32(0x0a00_0000 + n)),
    })
  }

  name_servers = records.map(record => record.name)
  parent = Parent { zone, ttl: 60, name_servers, glue: records }
  child = Child { zone, ttl: 60, name_servers: name_servers.reversed(), addresses: records }

  when_sound = delegation.check(parent, child).size
  without_glue = delegation.check(Parent { ..parent, glue: [] }, child).size
  Console.print("{when_sound} problems, and {without_glue} without glue")

  // The first host has every address, so the glue is as long as the hosts without lining up with
  // them. Each other host lacks glue, and each other address is wrong and has no item of its own.
  var hosts = name_servers.map(name => Host { name: "{name}", addresses: [] })
  hosts[0].addresses = records.map(record => record.address)
  problems = delegation.check(Request { zone, hosts }, child)
  at_items = problems.count(problem => problem.place.steps.last() is some(:item(_)))
  at_field = problems.size - at_items
  Console.print("{at_items} problems at a host, and {at_field} at the whole list")

  // Each host has a bad name of its own, and the record has every other one as a Name too.
  bad_hosts = List.filled_by(count, n => Host { name: "ns{n}..net", addresses: [] })
  aliases = List.filled_by(count / 2, n => Alias.name(Name("ns{2 * n}..net")))
  beyond_limits = delegation.check(Request { zone, hosts: bad_hosts, aliases }, child)
    .count(problem => problem.fault is :beyond_limit(_))
  Console.print("{beyond_limits} names that only the conversion has beyond the limits")

  // A very long name lies 100,000 levels down, so it mustn't be copied at each of them.
  var alias = Alias.name(Name("a.".repeat(count)))
  for _ in 0..50_000 { alias = :group(Group { aliases: [alias] }) }
  when_deep = delegation.check(Request { zone, hosts: [], aliases: [alias] }, child)
    .count(problem => problem.fault is :broken_rule(_, _) | :beyond_limit(_))
  Console.print("{when_deep} problem with a name that's deep in the record")

  is_right = when_sound == 0
    and without_glue == count
    and at_items == count - 1
    and at_field == count - 1
    and beyond_limits == count / 2
    and when_deep == 1
  if is_right { 0 } else { 1 }
}
