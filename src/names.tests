test "a zone holds itself and all that's below it" {
  name = each("example.com", "ns.example.com", "a.b.c.example.com")
  expect Name(name).is_inside(Name("example.com"))
}

test "a zone doesn't hold its parent or its neighbors" {
  name = each("com", "example.net", "example.com.net", "ns.anexample.com", "ns.example.co")
  expect not Name(name).is_inside(Name("example.com"))
}

expect not Name("ns.example.com").is_inside(Name("ample.com"))

test "the root holds every name" (labels: List<Label>) {
  expect Name.from_labels(labels).is_inside(Name.from_labels([]))
}

test "only the case of ASCII letters is ignored" {
  expect Name("NS.Example.COM") == Name("ns.example.com")
  expect Name("NS.Example.COM").is_inside(Name("eXAMPLE.com"))
  expect Name("É.com") != Name("é.com")
  expect Name("[.com") != Name("\{.com")
}

expect Name("ns.Example.com").labels == [copy "ns".bytes, copy "example".bytes, copy "com".bytes]
expect Name("example.com.") == Name("example.com")
expect Name(".").labels.is_empty()
expect Name("example.com").wire_size() == 13
expect Name(".").wire_size() == 1

test "empty labels are kept, so that they can be reported" {
  expect Name("").labels.map(label => label.size) == [0]
  expect Name(".com").labels.map(label => label.size) == [0, 3]
  expect Name("a..com").labels.map(label => label.size) == [1, 0, 3]
  expect Name("com..").labels.map(label => label.size) == [3, 0]
}

test "an escaped dot doesn't end a label" {
  name = Name(each(`ns\.example.com`, `ns\046example.com`))
  expect name.labels.size == 2
  expect not name.is_inside(Name("example.com"))
}

expect Name(`\069xample.\Com`) == Name("example.com")

test "a bad escape is refused" {
  expect Name(each(`ab\`, `ab\1`, `ab\12.c`, `ab\256`)) fails BadEscape { offset: 2 }
}

expect "{Name("NS.example.com.")}" == "ns.example.com"
expect "{Name(".")}" == "."
expect "{Name("")}" == ""
expect "{Name("a\\.b\\\\ \né.com")}" == `a\.b\\\032\010\195\169.com`

test "any name reads back from its text" (labels: List<Label>) {
  name = Name.from_labels(labels)
  expect Name("{name}") == name
}

test "any text is read as a name, or is refused" (text: Text) {
  if Name.read(text) is some(name) { expect Name("{name}") == name }
}

test "a name prints as visible ASCII, so it can't forge a line of a report" (labels: List<Label>) {
  expect "{Name.from_labels(labels)}".bytes.all(byte => '!' <= byte <= '~')
}

test "every byte in a label reads back" {
  name = Name.from_labels([[u8(each(0..256)), '1'].list()])
  expect Name("{name}") == name and "{name}".bytes.all(byte => '!' <= byte <= '~')
}

test "a format reads a name as Name(text) does" (text: Text) {
  expect Name.read(text) == (some(Name(text)) catch _ { none })
}

expect "{BadEscape { offset: 2 }}" == "the name has a bad escape at byte 2"
