import addr
import ./tests/helpers { address_of, child_of, name_of, parent_of, record_of, report }
import ./tests/own_records { Host, Order, Texts }

test "order, the child's repeats, case and a final dot don't make name servers differ" {
  child = child_of(["B.Host.NET.", "a.host.net", "a.host.net"], zone: "EXAMPLE.com.")
  expect report(parent_of(["a.host.net", "b.host.net"]), child) == []
}

test "a name server that only one side lists is reported on that side" {
  expect report(parent_of(["a.host.net", "b.host.net"]), child_of(["c.host.net", "a.host.net"]))
    == [
      "parent.name_servers[1]: the child doesn't list b.host.net as a name server",
      "child.name_servers[0]: the parent doesn't list c.host.net as a name server",
    ]
}

expect report(parent_of([]), child_of([])) == ["parent.name_servers: has no name server"]

test "the child's record has to be for the delegated zone" {
  expect report(parent_of(["a.host.net"]), child_of(["a.host.net"], zone: "ample.com"))
    == ["child.zone: is ample.com, but the parent delegates example.com"]
}

test "a time-to-live is from 0 to 2^31 - 1" {
  parent = parent_of(["a.host.net"])
  child = child_of(["a.host.net"])
  expect report(Parent { ..parent, ttl: 0 }, Child { ..child, ttl: 2_147_483_647 }) == []
  expect report(Parent { ..parent, ttl: -1 }, Child { ..child, ttl: 2_147_483_648 }) == [
    "parent.ttl: is -1, but must be 0 to 2147483647",
    "child.ttl: is 2147483648, but must be 0 to 2147483647",
  ]
}

test "a broken field rule doesn't hide a disagreement" {
  expect report(parent_of(["a.host.net"]), child_of(["a.host.net", "b..net"])) == [
    "child.name_servers[1].labels[1]: has 0 bytes, but must have 1 to 63",
    "child.name_servers[1]: the parent doesn't list b..net as a name server",
  ]
}

test "a name server in the zone needs glue" {
  server = each("example.com", "ns.example.com", "a.b.example.com")
  expect report(parent_of(["a.host.net", server]), child_of(["a.host.net", server]))
    == ["parent.name_servers[1]: {server} is inside the zone, but has no glue"]
}

test "one address of either family is glue enough, however its name is spelled" {
  glue = each("NS.Example.Com.=192.0.2.1", "ns.example.com=2001:db8::1")
  expect report(parent_of(["ns.EXAMPLE.com"], [glue]), child_of(["ns.example.com"], [glue])) == []
}

test "ns.example.com needs no glue in ample.com, and any that it has is extra" {
  child = child_of(["ns.example.com"], zone: "ample.com")
  expect report(parent_of(["ns.example.com"], zone: "ample.com"), child) == []
  expect report(parent_of(["ns.example.com"], ["192.0.2.1"], zone: "ample.com"), child)
    == ["parent.glue[0]: the glue for ns.example.com is extra, since that's outside the zone"]
}

test "glue in the zone for a name that isn't a name server is unused" {
  expect report(parent_of(["a.host.net"], ["www.example.com=192.0.2.1"]), child_of(["a.host.net"]))
    == [
      "parent.glue[0]: the glue for www.example.com is unused, since the parent doesn't list that server",
    ]
}

test "a name server that only the child lists isn't asked for glue" {
  expect report(parent_of(["a.host.net"]), child_of(["a.host.net", "ns.example.com"]))
    == ["child.name_servers[1]: the parent doesn't list ns.example.com as a name server"]
}

test "an address record's own rules are checked" {
  var parent = parent_of(["ns.example.com"], ["192.0.2.1"])
  parent.glue[0].ttl = -5
  expect report(parent, child_of(["ns.example.com"], ["192.0.2.1"]))
    == ["parent.glue[0].ttl: is -5, but must be 0 to 2147483647"]
}

test "glue has to have the same addresses as the child" {
  parent = parent_of(["ns.example.com"], ["192.0.2.1", "192.0.2.2"])
  child = child_of(["ns.example.com"], ["2001:db8::1", "192.0.2.1"])
  expect report(parent, child) == [
    "parent.glue[1]: the child doesn't give ns.example.com the address 192.0.2.2",
    "child.addresses[0]: the glue for ns.example.com lacks the address 2001:db8::1",
  ]
}

test "two name servers can't swap their addresses" {
  servers = ["a.example.com", "b.example.com"]
  parent = parent_of(servers, ["a.example.com=192.0.2.1", "b.example.com=192.0.2.2"])
  child = child_of(servers, ["a.example.com=192.0.2.2", "b.example.com=192.0.2.1"])
  expect check(parent, child).size == 4
}

test "missing glue is one problem, however many addresses the child has" {
  child = child_of(["ns.example.com"], ["192.0.2.1", "192.0.2.2"])
  expect report(parent_of(["ns.example.com"]), child)
    == ["parent.name_servers[0]: ns.example.com is inside the zone, but has no glue"]
}

test "the child's other addresses don't need glue" {
  child = child_of(["a.host.net"], ["www.example.com=192.0.2.1", "a.host.net=192.0.2.2"])
  expect report(parent_of(["a.host.net"]), child) == []
}

// A registry's own record, with other names for its fields and tighter rules.
data Registration { registrar: Text, domain: Name, dns: Hosting }
data Hosting { ttl: u32, hosts: List<Name>, glue: List<AddressRecord> }

Registration is Checked { registrar as [Rule.characters(min: 3, max: 16)] }

Hosting is Checked {
  ttl as [Rule.number(min: 300, max: 172_800)]
  hosts as [Rule.items(min: 2, max: 13)]
}

Registration is ParentRecord {
  zone_field = "domain"
  name_servers_field = "dns.hosts"
  glue_field = "dns.glue"

  fn as_parent(self) -> Parent {
    Parent { zone: @domain, ttl: @dns.ttl, name_servers: @dns.hosts, glue: @dns.glue }
  }
}

test "a registry's own parent record has its own rules and places" {
  glue = ["a.host.net=192.0.2.1"].map(record_of)
  dns = Hosting { ttl: 0xffff_ffff, hosts: [Name("ns.example.com")], glue }
  registration = Registration { registrar: "x", domain: Name("example.com"), dns }
  expect report(registration, child_of(["ns.example.com"])) == [
    "parent.registrar: has 1 character, but must have 3 to 16",
    "parent.dns.ttl: is 4294967295, but must be 300 to 172800",
    "parent.dns.hosts: has 1 item, but must have 2 to 13",
    "parent.dns.hosts[0]: ns.example.com is inside the zone, but has no glue",
    "parent.dns.glue[0]: the glue for a.host.net is extra, since that's outside the zone",
  ]
}

data Probe { apex: Name, serial: Int, ns: List<Name>, hosts: List<AddressRecord> }

Probe is Checked { serial as [Rule.number(min: 1)] }

Probe is ChildRecord {
  zone_field = "apex"
  name_servers_field = "ns"
  addresses_field = "hosts"

  fn as_child(self) -> Child {
    Child { zone: @apex, ttl: 0, name_servers: @ns, addresses: @hosts }
  }
}

test "so does its own child record" {
  parent = parent_of(["ns.example.com"], ["192.0.2.1"])
  hosts = ["ns.example.com=192.0.2.1", "ns.example.com=192.0.2.2"].map(record_of)
  probe = Probe {
    apex: Name("com"),
    serial: 0,
    ns: [Name("ns.example.com"), Name("a.host.net")],
    hosts,
  }

  expect check(parent, probe).map(problem => "{problem.place}")
    == ["child.serial", "child.apex", "child.ns[1]", "child.hosts[1]"]
}

test "if a converted list isn't as long as its field, its problems are at the whole field" {
  host = Host { name: Name("a.host.net"), addresses: [addr.Addr.v4(1), addr.Addr.v4(2)] }
  order = Order { zone: Name("example.com"), hosts: [host] }
  expect report(order, child_of([])) == [
    "parent.hosts[0]: the child doesn't list a.host.net as a name server",
    "parent.hosts: the glue for a.host.net is extra, since that's outside the zone",
    "parent.hosts: the glue for a.host.net is extra, since that's outside the zone",
  ]
}

// A child's record whose conversion leaves out blank names, and fills in an address if it has none.
data Survey { zone: Name, name_servers: List<Text>, addresses: List<AddressRecord>? }

Survey is ChildRecord {
  fn as_child(self) -> Child {
    Child {
      zone: @zone,
      ttl: 0,
      name_servers: @name_servers
        .filter(text => text != "")
        .map(text => Name.from_labels(text.split('.').map(label => copy label.bytes))),
      addresses: @addresses else [AddressRecord { name: @zone, ttl: 0, address: addr.Addr.v4(1) }],
    }
  }
}

test "so they are if it's shorter, or its field is absent" {
  name_servers: List<Text> = ["", "a.host.net", "example.com"]
  survey = Survey { zone: Name("example.com"), name_servers, addresses: none }
  problems = check(parent_of(["example.com"], ["example.com=192.0.2.1"]), survey)
  expect problems.map(problem => "{problem.place}")
    == ["child.name_servers", "parent.glue[0]", "child.addresses"]
}

// Reads hosts such as "ns.example.com 192.0.2.1 192.0.2.2".
fn order_of(hosts: [Str]) -> Order<Name> {
  Order {
    zone: Name("example.com"),
    hosts: hosts.map(host => {
      (name, rest) = host.cut(' ')
      addresses = (rest else "").words().map(address_of)
      Host { name: Name(name), addresses }
    }),
  }
}

const both_servers = ["ns1.example.com", "ns.provider.net"]

test "a glue problem isn't put at another host" {
  child = child_of(both_servers, ["ns1.example.com=192.0.2.1"])
  order = each(
    order_of(["ns1.example.com 192.0.2.1 2001:db8::1", "ns.provider.net"]),
    order_of(["ns.provider.net", "ns1.example.com 2001:db8::1 192.0.2.1"]),
  )

  expect report(order, child)
    == ["parent.hosts: the child doesn't give ns1.example.com the address 2001:db8::1"]
}

test "a glue problem stays at a host that has its name" {
  order = order_of(["ns1.example.com 192.0.2.1 2001:db8::1", "ns.provider.net"])
  expect report(order, child_of(both_servers, ["ns1.example.com=2001:db8::1"]))
    == ["parent.hosts[0]: the child doesn't give ns1.example.com the address 192.0.2.1"]

  with_extra = order_of(["ns1.example.com 192.0.2.1", "ns.provider.net 192.0.2.2"])
  expect report(with_extra, child_of(both_servers, ["ns1.example.com=192.0.2.1"]))
    == ["parent.hosts[1]: the glue for ns.provider.net is extra, since that's outside the zone"]
}

test "a child's address isn't put at another host" {
  order = order_of(["ns1.example.com 192.0.2.1 2001:db8::1", "ns.provider.net"])
  expect report(parent_of(both_servers, ["ns1.example.com=192.0.2.1"]), order)
    == ["child.hosts: the glue for ns1.example.com lacks the address 2001:db8::1"]
}

data Reversed { zone: Name, name_servers: List<Name>, glue: List<AddressRecord> = [] }

Reversed is ParentRecord {
  fn as_parent(self) -> Parent {
    Parent { zone: @zone, ttl: 0, name_servers: @name_servers.reversed(), glue: @glue }
  }
}

test "a name server that the conversion moves is put at the whole field" {
  parent = Reversed {
    zone: Name("example.com"),
    name_servers: [Name("ns.b.net"), Name("ns.a.net")],
  }

  expect report(parent, child_of(["ns.b.net"]))
    == ["parent.name_servers: the child doesn't list ns.a.net as a name server"]
}

test "a text holds the name that it reads as" {
  parent = Texts { hosts: ["NS.A.NET.", "ns.b.net"] }
  expect report(parent, child_of(["ns.b.net"]))
    == ["parent.hosts[0]: the child doesn't list ns.a.net as a name server"]
}

// A domain may be registered without being delegated.
data Domain { zone: Name, dns: Hosting? }

Domain is ParentRecord {
  name_servers_field = "dns.hosts"
  glue_field = "dns.glue"

  fn as_parent(self) -> Parent {
    some(dns) = @dns else return Parent { zone: @zone, ttl: 0, name_servers: [] }
    Parent { zone: @zone, ttl: dns.ttl, name_servers: dns.hosts, glue: dns.glue }
  }
}

test "the named fields may be inside an optional" {
  zone = Name("example.com")
  glue = ["ns.provider.net=192.0.2.1"].map(record_of)
  dns = Hosting { ttl: 300, hosts: both_servers.map(name_of), glue }
  expect report(Domain { zone, dns }, child_of(both_servers)) == [
    "parent.dns.hosts[0]: ns1.example.com is inside the zone, but has no glue",
    "parent.dns.glue[0]: the glue for ns.provider.net is extra, since that's outside the zone",
  ]

  expect report(Domain { zone, dns: none }, child_of([]))
    == ["parent.dns.hosts: has no name server"]
}

type Pending = distinct Parent
type Answered = Child where it.name_servers.size > 0

Pending is ParentRecord {
  fn as_parent(self) -> Parent { @value }
}

Answered is ChildRecord {
  fn as_child(self) -> Child { self }
}

test "a record may be a distinct or refined type" {
  child: Answered = child_of(["b.host.net"], zone: "ample.com")
  expect report(Pending(parent_of(["a.host.net"])), child) == [
    "child.zone: is ample.com, but the parent delegates example.com",
    "parent.name_servers[0]: the child doesn't list a.host.net as a name server",
    "child.name_servers[0]: the parent doesn't list b.host.net as a name server",
  ]
}

test "a blank name doesn't vanish from the report" {
  parent = Texts { hosts: ["ns.b.net", ""] }
  expect report(parent, child_of(["ns.b.net"])) == [
    `parent.hosts[1]: "" has a label of 0 bytes, but a label must have 1 to 63`,
    `parent.hosts[1]: the child doesn't list "" as a name server`,
  ]
}

data Noted { zone: Name, hosts: List<Name>, note: Text }

Noted is Checked { note as [Rule.bytes(max: 1000)] }

Noted is ParentRecord {
  name_servers_field = "hosts"
  glue_field = "hosts"

  fn as_parent(self) -> Parent { Parent { zone: @zone, ttl: 3600, name_servers: @hosts } }
}

test "a size is written without commas, as its limit is" {
  parent = Noted { zone: Name("example.com"), hosts: [Name("ns.b.net")], note: "x".repeat(2000) }
  expect report(parent, child_of(["ns.b.net"]))
    == ["parent.note: has 2000 bytes, but must have at most 1000"]
}
