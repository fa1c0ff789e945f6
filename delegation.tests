// The comparison of the two sides, and the report as a whole. Other topics have files in tests/.
import ./tests/helpers { child_of, key, name_of, parent_of, report, wrong, wrong_digest }

test "order, the child's repeats, case and a final dot don't make name servers differ" {
  child = child_of(["B.Host.NET.", "a.host.net", "a.host.net"], zone: "EXAMPLE.com.")
  expect report(parent_of(["a.host.net", "b.host.net"]), child) == []
}

test "a name server that only one side lists is reported on that side" {
  expect report(parent_of(["a.host.net", "b.host.net"]), child_of(["c.host.net", "a.host.net"]))
    == [
      "parent.name_servers[1]: the child doesn't list b.host.net as a name server",
      "child.name_servers[0]: the parent doesn't list c.host.net as a name server",
    ]
}

expect report(parent_of([]), child_of([])) == ["parent.name_servers: has no name server"]

test "the child's record has to be for the delegated zone" {
  expect report(parent_of(["a.host.net"]), child_of(["a.host.net"], zone: "ample.com"))
    == ["child.zone: is ample.com, but the parent delegates example.com"]
}

test "a time-to-live is from 0 to 2^31 - 1" {
  parent = parent_of(["a.host.net"])
  child = child_of(["a.host.net"])
  expect report(Parent { ..parent, ttl: 0 }, Child { ..child, ttl: 2_147_483_647 }) == []
  expect report(Parent { ..parent, ttl: -1 }, Child { ..child, ttl: 2_147_483_648 }) == [
    "parent.ttl: is -1, but must be 0 to 2147483647",
    "child.ttl: is 2147483648, but must be 0 to 2147483647",
  ]
}

test "a broken field rule doesn't hide a disagreement" {
  expect report(parent_of(["a.host.net"]), child_of(["a.host.net", "b..net"])) == [
    "child.name_servers[1].labels[1]: has 0 bytes, but must have 1 to 63",
    "child.name_servers[1]: the parent doesn't list b..net as a name server",
  ]
}

test "a name server in the zone needs glue" {
  server = each("example.com", "ns.example.com", "a.b.example.com")
  expect report(parent_of(["a.host.net", server]), child_of(["a.host.net", server]))
    == ["parent.name_servers[1]: {server} is inside the zone, but has no glue"]
}

test "one address of either family is glue enough, however its name is spelled" {
  glue = each("NS.Example.Com.=192.0.2.1", "ns.example.com=2001:db8::1")
  expect report(parent_of(["ns.EXAMPLE.com"], [glue]), child_of(["ns.example.com"], [glue])) == []
}

test "ns.example.com needs no glue in ample.com, and any that it has is extra" {
  child = child_of(["ns.example.com"], zone: "ample.com")
  expect report(parent_of(["ns.example.com"], zone: "ample.com"), child) == []
  expect report(parent_of(["ns.example.com"], ["192.0.2.1"], zone: "ample.com"), child)
    == ["parent.glue[0]: the glue for ns.example.com is extra, since that's outside the zone"]
}

test "glue in the zone for a name that isn't a name server is unused" {
  expect report(parent_of(["a.host.net"], ["www.example.com=192.0.2.1"]), child_of(["a.host.net"]))
    == [
      "parent.glue[0]: the glue for www.example.com is unused, since the parent doesn't list that server",
    ]
}

test "a name server that only the child lists isn't asked for glue" {
  expect report(parent_of(["a.host.net"]), child_of(["a.host.net", "ns.example.com"]))
    == ["child.name_servers[1]: the parent doesn't list ns.example.com as a name server"]
}

test "an address record's own rules are checked" {
  var parent = parent_of(["ns.example.com"], ["192.0.2.1"])
  parent.glue[0].ttl = -5
  expect report(parent, child_of(["ns.example.com"], ["192.0.2.1"]))
    == ["parent.glue[0].ttl: is -5, but must be 0 to 2147483647"]
}

test "glue has to have the same addresses as the child" {
  parent = parent_of(["ns.example.com"], ["192.0.2.1", "192.0.2.2"])
  child = child_of(["ns.example.com"], ["2001:db8::1", "192.0.2.1"])
  expect report(parent, child) == [
    "parent.glue[1]: the child doesn't give ns.example.com the address 192.0.2.2",
    "child.addresses[0]: the glue for ns.example.com lacks the address 2001:db8::1",
  ]
}

test "two name servers can't swap their addresses" {
  servers = ["a.example.com", "b.example.com"]
  parent = parent_of(servers, ["a.example.com=192.0.2.1", "b.example.com=192.0.2.2"])
  child = child_of(servers, ["a.example.com=192.0.2.2", "b.example.com=192.0.2.1"])
  expect check(parent, child).size == 4
}

test "missing glue is one problem, however many addresses the child has" {
  child = child_of(["ns.example.com"], ["192.0.2.1", "192.0.2.2"])
  expect report(parent_of(["ns.example.com"]), child)
    == ["parent.name_servers[0]: ns.example.com is inside the zone, but has no glue"]
}

test "the child's other addresses don't need glue" {
  child = child_of(["a.host.net"], ["www.example.com=192.0.2.1", "a.host.net=192.0.2.2"])
  expect report(parent_of(["a.host.net"]), child) == []
}

data Noted { zone: Name, hosts: List<Name>, note: Text }

Noted is Checked { note as [Rule.bytes(max: 1000)] }

Noted is ParentRecord {
  name_servers_field = "hosts"
  glue_field = "hosts"

  fn as_parent(self) -> Parent { Parent { zone: @zone, ttl: 3600, name_servers: @hosts } }
}

test "a size is written without commas, as its limit is" {
  parent = Noted { zone: Name("example.com"), hosts: [Name("ns.b.net")], note: "x".repeat(2000) }
  expect report(parent, child_of(["ns.b.net"]))
    == ["parent.note: has 2000 bytes, but must have at most 1000"]
}

// Its conversion skips a DS that doesn't read.
data Application { zone: Name, ttl: Int, hosts: List<Text>, signers: List<Text> }

Application is Checked { ttl as [Rule.number(min: 300, max: 172_800)] }

Application is ParentRecord {
  name_servers_field = "hosts"
  glue_field = "hosts"
  ds_field = "signers"

  fn as_parent(self) -> Parent {
    ds = @signers.filter_map(text => Ds.read(text))
    Parent { zone: @zone, ttl: @ttl, name_servers: @hosts.map(host => name_of(host)), ds }
  }
}

test "broken rules come first, then DNS's limits, then defects, and last the disagreements" {
  parent = Application {
    zone: Name("example.com"),
    ttl: 60,
    hosts: ["ns.example.com", "a..net", "ns1", "A..net."],
    signers: [wrong, "3613 15 2 ABC"],
  }

  expect report(parent, child_of(["ns.example.com", "ns1"], keys: [key])) == [
    "parent.ttl: is 60, but must be 300 to 172800",
    "parent.hosts[1]: a..net has a label of 0 bytes, but a label must have 1 to 63",
    "parent.hosts[2]: ns1 isn't a host name",
    "parent.hosts[3]: a..net is listed more than once",
    "parent.signers: the conversion kept 1 of 2 DS records",
    "parent.hosts[1]: the child doesn't list a..net as a name server",
    "parent.hosts[3]: the child doesn't list a..net as a name server",
    "parent.hosts[0]: ns.example.com is inside the zone, but has no glue",
    "parent.signers: {wrong_digest}",
  ]
}
