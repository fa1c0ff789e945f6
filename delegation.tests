fn names_in(text: Str) -> List<Name> { text.words().map(word => Name(word)) }

fn parent_of(servers: Str) -> Parent {
  Parent { zone: Name("example.com"), ttl: 86_400, name_servers: names_in(servers) }
}

fn child_of(servers: Str) -> Child {
  Child { zone: Name("example.com"), ttl: 3600, name_servers: names_in(servers) }
}

fn report(parent: Parent, child: Child) -> List<Text> {
  check(parent, child).map(problem => "{problem}")
}

test "order, repeats, case and a final dot don't make name servers differ" {
  child = Child { ..child_of("B.Host.NET. a.host.net a.host.net"), zone: Name("EXAMPLE.com.") }
  expect report(parent_of("a.host.net b.host.net"), child) == []
}

test "a name server that only one side lists is reported on that side" {
  expect report(parent_of("a.host.net b.host.net"), child_of("c.host.net a.host.net")) == [
    "parent.name_servers[1]: the child doesn't list b.host.net as a name server",
    "child.name_servers[0]: the parent doesn't list c.host.net as a name server",
  ]
}

expect report(parent_of(""), child_of("")) == ["parent.name_servers: has no name server"]

test "the child's record has to be for the delegated zone" {
  expect report(parent_of("a.host.net"), Child {
    ..child_of("a.host.net"),
    zone: Name("ample.com"),
  }) == ["child.zone: is ample.com, but the parent delegates example.com"]
}

test "a time-to-live is from 0 to 2^31 - 1" {
  parent = parent_of("a.host.net")
  child = child_of("a.host.net")
  expect report(Parent { ..parent, ttl: 0 }, Child { ..child, ttl: 2_147_483_647 }) == []
  expect report(Parent { ..parent, ttl: -1 }, Child { ..child, ttl: 2_147_483_648 }) == [
    "parent.ttl: is -1, but must be 0 to 2147483647",
    "child.ttl: is 2147483648, but must be 0 to 2147483647",
  ]
}

test "a broken field rule doesn't hide a disagreement" {
  expect report(parent_of("a.host.net"), child_of("a.host.net b..net")) == [
    "child.name_servers[1].labels[1]: has 0 bytes, but must have 1 to 63",
    "child.name_servers[1]: the parent doesn't list b..net as a name server",
  ]
}
