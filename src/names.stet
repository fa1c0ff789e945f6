// Domain names, and the test of whether one lies inside a zone.

// A label may hold any bytes, even a dot.
pub type Label = List<u8>

// A domain name, with its leftmost label first. The root has no labels.
//
// Its letters are kept in lower case, so that `==`, a Set and a Map all ignore ASCII case. It may
// be too long or have an empty label, since a record has to hold a bad name for that to be
// reported.
pub type Name { pub readonly labels: List<Label> }
  claim every label in @labels {
    every byte in label { not ('A' <= byte <= 'Z') }
  }

pub Name is Equal

pub fn Name.from_labels(labels: [Label]) -> Name {
  claim result.labels.size == labels.size
  claim every i in 0..labels.size { result.labels[i] == labels[i].lower_ascii() }

  Name { labels: labels.map(label => label.lower_ascii()) }
}

// Whether this name is the zone or lies below it.
pub fn Name.is_inside(self, zone: Name) -> Bool {
  claim result == any extra in 0..=@labels.size { @labels[extra..] == zone.labels }

  extra = @labels.size - zone.labels.size
  extra >= 0 and @labels[extra..] == zone.labels
}

// The name's size in a DNS message, which has a length byte for each label and one for the root.
pub fn Name.wire_size(self) -> Int {
  claim result == @labels.sum(label => label.size) + @labels.size + 1

  // A list's size always fits in an Int, so this needs no guard against overflow, as a sum would.
  @labels.flatten().size + @labels.size + 1
}

// A backslash is at the end of the text, or before digits that aren't three that make 000 to 255.
pub data BadEscape { offset: Int }

pub BadEscape is Shown {
  fn text(self) -> Text { "the name has a bad escape at byte {@offset}" }
}

// Reads a name as a zone file spells it (RFC 1035, section 5.1), where `\.` is a dot inside a label
// and `\065` is the byte 65. The final dot is optional, and "." is the root.
pub fn Name.new(text: Str) -> Name fails BadEscape {
  claim succeeds == (spelled_labels(text) is not none)
  claim if succeeds {
    spelled_labels(text) is some(spelled)
      and result.labels.size == spelled.size
      and every i in 0..spelled.size { result.labels[i] == spelled[i].lower_ascii() }
  }

  if text == "." { return Name.from_labels([]) }

  var labels = List<Label>(), label = Label(), offset = 0
  while offset < text.size {
    decreases text.size - offset

    spec whole = pieces([], text)
    spec rest = pieces(label, text.bytes[offset..])

    invariant (whole is none) == (rest is none)
    invariant if whole is some(all) and rest is some(later) { all == labels + later }

    match text.bytes[offset] {
      '.' => {
        labels.push(replace(edit label, []))
        offset += 1
      }
      '\\' => {
        (byte, size) = unescape(text.bytes[offset + 1..]) else fail BadEscape { offset }
        label.push(byte)
        offset += 1 + size
      }
      byte => {
        label.push(byte)
        offset += 1
      }
    }
  }

  // An empty text becomes one empty label, so that a blank field isn't taken for the root.
  if not label.is_empty() or labels.is_empty() { labels.push(label) }
  Name.from_labels(labels)
}

// The labels that a text spells, or none if it has a bad escape.
pub spec fn spelled_labels(text: [u8]) -> [[u8]]? {
  if text == "." { return [] }
  all = try pieces([], text)
  has_final_dot = all.size > 1 and all[all.size - 1].size == 0
  if has_final_dot { all[..all.size - 1] } else { all }
}

// Cuts a text at each dot that isn't escaped. The first piece begins with `start`.
pub spec fn pieces(start: [u8], text: [u8]) -> [[u8]]? {
  decreases text.size

  if text.size == 0 { return [start] }
  if text[0] == '.' { return [start] + try pieces([], text[1..]) }
  if text[0] != '\\' { return pieces(start + [text[0]], text[1..]) }
  if text.size >= 2 and not ('0' <= text[1] <= '9') { return pieces(start + [text[1]], text[2..]) }
  if text.size < 4 or not ('0' <= text[2] <= '9' and '0' <= text[3] <= '9') { return none }
  byte = 100 * (text[1] - '0') + 10 * (text[2] - '0') + (text[3] - '0')
  if byte <= 255 { pieces(start + [u8(byte)], text[4..]) } else { none }
}

// Given what follows a backslash, returns the byte that it stands for and how much of it was used.
fn unescape(rest: [u8]) -> (u8, Int)? {
  claim if result is some((_, size)) { 1 <= size <= rest.size }

  first = try rest.first()
  if not first.is_digit() { return (first, 1) }
  digits = try rest.slice(0, 3)
  (try u8.of(try digits.parse_digits(10)), 3)
}

pub Name is Shown {
  fn text(self) -> Text {
    dotted = @labels.map(escape).join(".")

    // These are the names that would read back as others without their final dot.
    is_root = @labels.is_empty()
    ends_in_empty_label = @labels.size > 1 and @labels[@labels.size - 1].is_empty()
    if is_root or ends_in_empty_label { "{dotted}." } else { dotted }
  }
}

// This lets a record that holds names be read from JSON or another format.
pub Name is FromText {
  misfit = "must be a domain name"

  fn read(text: Str) -> Name? {
    Name.new(text) catch _ { return none }
  }
}

// Control bytes are escaped too, so that a hostile name can't forge a line of a report.
fn escape(label: Label) -> Text {
  var text = ""
  for byte in label {
    match byte {
      '.' | '\\' => text.add("\\{Char(byte)}")
      '!'..='~' => text.push(byte)
      else => text.add("\\{Int(byte).zero_pad(3)}")
    }
  }

  text
}
