// When two names are equal, and when one is inside a zone.

part of proved

// However two names are spelled, they're equal exactly when they match label by label.
pub proof fn names_ignore_ascii_case(a: [Label], b: [Label]) {
  claim (Name.from_labels(a) == Name.from_labels(b)) == (a.size == b.size and ends_with(a, b))
}

// However they're spelled, a name is inside a zone exactly when its last labels are the zone's.
pub proof fn inside_goes_by_whole_labels(name: [Label], zone: [Label]) {
  claim Name.from_labels(name).is_inside(Name.from_labels(zone)) == ends_with(name, zone)
}

// The same goes for names that are read from text, with or without escapes.
pub proof fn inside_goes_by_the_labels_of_the_text(name: Str, zone: Str) {
  claim if spelled_labels(name) is some(inner) and spelled_labels(zone) is some(outer) {
    Name(name).is_inside(Name(zone)) == ends_with(inner, outer)
  }
}

// This says it without the rules for reading a name. A text with no backslash is always read, and
// it's inside a zone exactly when it ends with the zone's text, from the start of a label.
pub proof fn inside_goes_by_the_text(name: Str, zone: Str) {
  require not name.has('\\'), not zone.has('\\')
  claim Name(name).is_inside(Name(zone)) == dotted(name).ends_with(dotted(zone))

  // Each name's labels are the parts between its dots, so this comes down to a fact about `parts`.
  plain_labels(name)
  plain_labels(zone)
  if name != "." and zone != "." {
    suffix_of_parts(without_final_dot(name).lower_ascii(), without_final_dot(zone).lower_ascii())
  }
}

// SPEC.md's own example.
pub proof fn example_com_is_not_in_ample_com() {
  claim not Name("ns.example.com").is_inside(Name("ample.com"))
  claim Name("ns.example.com").is_inside(Name("Example.COM."))

  // Both follow from the law above.
  inside_goes_by_the_text("ns.example.com", "ample.com")

  // Case and the final dot are what this one adds.
  inside_goes_by_the_text("ns.example.com", "Example.COM.")
}

// Definitions

spec fn ends_with(name: [Label], zone: [Label]) -> Bool {
  name.size >= zone.size
    and every i in 0..zone.size { is_same_label(name[name.size - zone.size + i], zone[i]) }
}

spec fn is_same_label(a: Label, b: Label) -> Bool {
  a.size == b.size and every i in 0..a.size { is_same_byte(a[i], b[i]) }
}

spec fn is_same_byte(a: u8, b: u8) -> Bool {
  a == b or ('A' <= a <= 'Z' and b == a + 32) or ('A' <= b <= 'Z' and a == b + 32)
}

// A name's text in lower case, with a dot before each label and none at the end.
spec fn dotted(text: [u8]) -> [u8] {
  if text == "." { "" } else { "." + without_final_dot(text).lower_ascii() }
}

spec fn without_final_dot(text: [u8]) -> [u8] {
  if text.ends_with(".") { text[..text.size - 1] } else { text }
}

// Lemmas that relate a name's labels to a text that has no escapes

proof fn plain_labels(text: Str) {
  require not text.has('\\')
  claim Name(text).labels
    == if text == "." { [] } else { without_final_dot(text).lower_ascii().parts('.') }

  plain_spelling(text)
  parts_in_lower_case(without_final_dot(text))
}

proof fn plain_spelling(text: [u8]) {
  require not text.has('\\')
  claim if text != "." { spelled_labels(text) == without_final_dot(text).parts('.') }

  plain_pieces([], text)
  if text.ends_with(".") { parts_join(without_final_dot(text), '.', []) }
}

proof fn plain_pieces(start: [u8], text: [u8]) {
  require not start.has('.'), not text.has('\\')
  decreases text.size
  claim pieces(start, text) == (start + text).parts('.')

  if text.first() is some(byte) {
    plain_pieces(if byte == '.' { [] } else { start + [byte] }, text[1..])
  }
}

proof fn parts_in_lower_case(text: [u8]) {
  decreases text.size
  claim text.lower_ascii().parts('.') == text.parts('.').map(part => part.lower_ascii())

  end = text.find_or_end('.')
  prove text.lower_ascii().find_or_end('.') == end
  if end < text.size { parts_in_lower_case(text[end + 1..]) }
}

proof fn suffix_of_parts(name: [u8], zone: [u8]) {
  decreases name.size

  spec inner = name.parts('.')
  spec outer = zone.parts('.')
  claim (inner.size >= outer.size and inner[inner.size - outer.size..] == outer)
    == ("." + name).ends_with("." + zone)

  parts_rejoin(name, inner, ".")
  parts_rejoin(zone, outer, ".")
  end = name.find_or_end('.')
  if end < name.size { suffix_of_parts(name[end + 1..], zone) }
}
