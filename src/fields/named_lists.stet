// Finds the field that a record names, such as "dns.hosts", and the size of the list that's there.
// A path leads through records, wrappers and optionals, but not into a list or a variant.

part of fields

// Returns the steps that lead to a field of R, such as "zone" or "dns.zone".
pub fn field_path<R: Checked>(root: Str, field: Str) -> List<Step> fails Refused {
  path = field.split('.').map(name => Step.field(name))
  if R.units_at(path) is not none { return path }
  fail Refused {
    message: "The {root} record has no field `{field}`. Name the right one in its line.",
  }
}

// The same for a field that has to be a list, since problems are reported at its items.
pub fn list_path<R: Checked>(root: Str, field: Str) -> List<Step> fails Refused {
  path = field_path<R>(root, field)
  if R.units_at(path) is some(units) and units.has(:items) { return path }
  fail Refused {
    message: "The {root} record's field `{field}` isn't a list. Name the right one in its line.",
  }
}

// A record's field that holds a list, and how many items it has.
pub data ListField<R: Checked> { record: read R, path: [Step], place: Place, size: Int }

// Finds the record's list at a path that `list_path` gave.
pub fn list_field<R: Checked>(record: R, root: Str, path: [Step]) -> ListField<R> {
  ListField { record, path, place: Place.at(root, path), size: Checked.size_at(record, path) }
}

// These answer for `units_at`, which follows a path through a type as the program is built.

fn units_in_record<R: record of Checked>(path: [Step]) -> List<Unit>? {
  first = path.first() else return []
  for part<F> in R {
    if step_to(part.name, part.index) == first { return F.units_at(path[1..]) }
  }

  none
}

fn units_in_wrapper<W: wrapper of Checked>(path: [Step]) -> List<Unit>? {
  for _<F> in W { return F.units_at(path) }
  none
}

// These answer for `size_at`, which follows it through a value.

fn size_in_record<R: record of Checked>(record: R, path: [Step]) -> Int {
  first = path.first() else return 0
  for part in R {
    if step_to(part.name, part.index) == first { return Checked.size_at(record[part], path[1..]) }
  }

  0
}

fn size_in_wrapper<W: wrapper of Checked>(wrapper: W, path: [Step]) -> Int {
  for part in W { return Checked.size_at(wrapper[part], path) }
  0
}

fn size_in_optional<T: Checked>(optional: T?, path: [Step]) -> Int {
  if optional is some(value) { Checked.size_at(value, path) } else { 0 }
}
