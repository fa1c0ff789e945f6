fn dotted(text: Str) -> Name {
  Name.from_labels(text.split('.').map(label => copy label.bytes))
}

test "a zone holds itself and all that's below it" {
  name = each("example.com", "ns.example.com", "a.b.c.example.com")
  expect dotted(name).is_inside(dotted("example.com"))
}

test "a zone doesn't hold its parent or its neighbors" {
  name = each("com", "example.net", "example.com.net", "ns.anexample.com", "ns.example.co")
  expect not dotted(name).is_inside(dotted("example.com"))
}

expect not dotted("ns.example.com").is_inside(dotted("ample.com"))

test "the root holds every name" (labels: List<Label>) {
  expect Name.from_labels(labels).is_inside(Name.from_labels([]))
}

test "only the case of ASCII letters is ignored" {
  expect dotted("NS.Example.COM") == dotted("ns.example.com")
  expect dotted("NS.Example.COM").is_inside(dotted("eXAMPLE.com"))
  expect dotted("É.com") != dotted("é.com")
  expect dotted("[.com") != dotted("\{.com")
}
