// Collects the breaches of each Name that's checked in a record. The walk reports those as broken
// rules, so they're left out when the record's conversion is held to DNS's limits.
//
// These answer for `breaches_in_names`. They join lists by `append`, since `+=` would copy each
// name at every level of the record.

part of fields

fn breaches_in_record<R: record of Checked>(record: R) -> List<Breach> {
  var breaches = List<Breach>()
  for part in R { breaches.append(Checked.breaches_in_names(record[part])) }
  breaches
}

fn breaches_in_variant<V: variant of Checked>(variant: V) -> List<Breach> {
  match variant {
    for case(values) => {
      var breaches = List<Breach>()
      for part in case { breaches.append(Checked.breaches_in_names(values[part])) }
      breaches
    }
  }
}

fn breaches_in_wrapper<W: wrapper of Checked>(wrapper: W) -> List<Breach> {
  for part in W { return Checked.breaches_in_names(wrapper[part]) }
  []
}

fn breaches_in_optional<T: Checked>(optional: T?) -> List<Breach> {
  if optional is some(value) { Checked.breaches_in_names(value) } else { [] }
}

fn breaches_in_list<T: Checked>(list: List<T>) -> List<Breach> {
  list.flat_map(item => Checked.breaches_in_names(item))
}
