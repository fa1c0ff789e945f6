// Lemmas that relate a name's labels to a text that has no escapes.

part of proved

proof fn plain_labels(text: Str) {
  require not text.has('\\')
  claim Name(text).labels
    == if text == "." { [] } else { without_final_dot(text).lower_ascii().parts('.') }

  plain_spelling(text)
  parts_in_lower_case(without_final_dot(text))
}

proof fn plain_spelling(text: [u8]) {
  require not text.has('\\')
  claim if text != "." { spelled_labels(text) == without_final_dot(text).parts('.') }

  plain_pieces([], text)
  if text.ends_with(".") { parts_join(without_final_dot(text), '.', []) }
}

proof fn plain_pieces(start: [u8], text: [u8]) {
  require not start.has('.'), not text.has('\\')
  decreases text.size
  claim pieces(start, text) == (start + text).parts('.')

  if text.first() is some(byte) {
    plain_pieces(if byte == '.' { [] } else { start + [byte] }, text[1..])
  }
}

proof fn parts_in_lower_case(text: [u8]) {
  decreases text.size
  claim text.lower_ascii().parts('.') == text.parts('.').map(part => part.lower_ascii())

  end = text.find_or_end('.')
  prove text.lower_ascii().find_or_end('.') == end
  if end < text.size { parts_in_lower_case(text[end + 1..]) }
}

proof fn suffix_of_parts(name: [u8], zone: [u8]) {
  decreases name.size

  spec inner = name.parts('.')
  spec outer = zone.parts('.')
  claim (inner.size >= outer.size and inner[inner.size - outer.size..] == outer)
    == ("." + name).ends_with("." + zone)

  parts_rejoin(name, inner, ".")
  parts_rejoin(zone, outer, ".")
  end = name.find_or_end('.')
  if end < name.size { suffix_of_parts(name[end + 1..], zone) }
}
