// Checks a far larger delegation than a DNS message could hold, which would take minutes if each
// name were compared with every other.
import addr { Addr }
import delegation { AddressRecord, Child, Name, Parent, ParentRecord }
import ./verdicts { count_at_items, exit_code, verdict }

const count = 200_000

data Host { name: Text, addresses: List<Addr> }
data Request { zone: Name, hosts: List<Host>, aliases: List<Alias> = [] }
type Alias = name(Name) | group(Group)
data Group { aliases: List<Alias> }

Request is ParentRecord {
  name_servers_field = "hosts"
  glue_field = "hosts"

  fn as_parent(self) -> Parent {
    var parent = Parent { zone: @zone, ttl: 60, name_servers: [] }
    for host in @hosts {
      name = Name(host.name) catch _ { panic("a bad escape") }
      for address in host.addresses { parent.glue.push(AddressRecord { name, ttl: 60, address }) }
      parent.name_servers.push(name)
    }

    parent
  }
}

fn main() -> u8 {
  zone = Name("example.com")
  var records = List<AddressRecord>()
  for n in 0..count {
    records.push(AddressRecord {
      name: Name("ns{n}.example.com"),
      ttl: 60,
      address: Addr.v4(u32(0x0a00_0000 + n)),
    })
  }

  name_servers = records.map(record => record.name)
  parent = Parent { zone, ttl: 60, name_servers, glue: records }
  child = Child { zone, ttl: 60, name_servers: name_servers.reversed(), addresses: records }
  exit_code(
    sound(parent, child)
      + without_glue(parent, child)
      + all_glue_at_one_host(parent, child)
      + bad_names(child)
      + deep_name(child)
  )
}

fn sound(parent: Parent, child: Child) -> List<Bool> {
  [verdict("problems in a sound delegation", delegation.check(parent, child).size, 0)]
}

fn without_glue(parent: Parent, child: Child) -> List<Bool> {
  problems = delegation.check(Parent { ..parent, glue: [] }, child)
  [verdict("problems without glue", problems.size, count)]
}

// The first host has every address, so the glue is as long as the hosts without lining up with
// them. Each other host lacks glue, and each other address is wrong and has no item of its own.
fn all_glue_at_one_host(parent: Parent, child: Child) -> List<Bool> {
  var hosts = parent.name_servers.map(name => Host { name: "{name}", addresses: [] })
  hosts[0].addresses = parent.glue.map(record => record.address)
  problems = delegation.check(Request { zone: parent.zone, hosts }, child)
  at_items = count_at_items(problems)
  [
    verdict("problems at a host, when one has all the glue", at_items, count - 1),
    verdict("problems at the whole list of hosts", problems.size - at_items, count - 1),
  ]
}

// Each host has a bad name of its own, and the record has every other one as a Name too.
fn bad_names(child: Child) -> List<Bool> {
  hosts = List.filled_by(count, n => Host { name: "ns{n}..net", addresses: [] })
  aliases = List.filled_by(count / 2, n => Alias.name(Name("ns{2 * n}..net")))
  found = delegation.check(Request { zone: child.zone, hosts, aliases }, child)
    .count(problem => problem.fault is :beyond_limit(_))
  [verdict("names that only the conversion has beyond the limits", found, count / 2)]
}

// A very long name lies 100,000 levels down, so it mustn't be copied at each of them.
fn deep_name(child: Child) -> List<Bool> {
  var alias = Alias.name(Name("a.".repeat(count)))
  for _ in 0..50_000 { alias = :group(Group { aliases: [alias] }) }
  found = delegation.check(Request { zone: child.zone, hosts: [], aliases: [alias] }, child)
    .count(problem => problem.fault is :broken_rule(_, _) | :beyond_limit(_))
  [verdict("problems with a name that's deep in the record", found, 1)]
}
