import addr
import type_parts

test "a problem shows each name that it speaks of" (fault: Fault) {
  expect names_of(fault).all(name => has_word(fault, spelling(name)))
}

test "a problem shows a name that has only empty labels, or none" {
  name = Name.from_labels(List.filled(each(0..4), List<u8>()))
  other = Name("example.com")
  address = addr.Addr.v4(1)
  fault: Fault = each(
    :beyond_limit(:long_name(name, 256)),
    :beyond_limit(:bad_label(name, 0)),
    :invisible_byte(name),
    :not_a_host_name(name),
    :repeated_name_server(name),
    :unreachable_glue(name, address),
    :different_zone(name, other),
    :different_zone(other, name),
    :not_listed_by_child(name),
    :not_listed_by_parent(name),
    :missing_glue(name),
    :extra_glue(name),
    :unused_glue(name),
    :glue_not_in_child(name, address),
    :address_not_in_glue(name, address),
  )

  expect has_word(fault, spelling(name))
}

test "a problem writes each of its numbers as plain digits" (fault: Fault) {
  expect numbers_of(fault).all(number => has_word(fault, "{number}"))
}

test "a broken rule writes a large measure and large limits as plain digits, in any unit" {
  rule = Rule { unit: each(type_parts.Unit.all), min: each(none, 1000), max: each(none, 1_000_000) }
  fault = Fault.broken_rule(rule, each(999, 1000, Int.max_value()))
  expect numbers_of(fault).all(number => has_word(fault, "{number}"))
}

test "a digest of the wrong size is told to have 20 bytes for SHA-1, and otherwise 32" {
  ds = Ds { key_tag: 1, algorithm: 1, digest_type: u8(each(0..256)), digest: [] }
  size = if ds.digest_type == 1 { 20 } else { 32 }
  expect "{Fault.bad_ds(ds, :wrong_digest_size)}"
    == "the DS for key 1 has a digest length of 0, but that must be {size} bytes"
}

fn numbers_of(fault: Fault) -> List<Int> {
  match fault {
    :broken_rule(rule, found) => [some(found), rule.min, rule.max].filter_map(number => number)
    :beyond_limit(:long_name(_, number) | :bad_label(_, number) | :bad_ttl(number)) => [number]
    :dropped_ds(kept, listed) => [kept, listed]
    :bad_ds(ds, :unknown_digest_type) => [ds.key_tag, ds.digest_type]
    :bad_ds(ds, :wrong_digest_size) => [ds.key_tag, ds.digest.size]
    :bad_ds(ds, :unusable_key | :wrong_digest) => [ds.key_tag]
    :bad_ds(ds, :missing_key) => [ds.key_tag, ds.algorithm]
    :invisible_byte(_) | :not_a_host_name(_) | :repeated_name_server(_) => []
    :different_zone(_, _) | :no_name_servers => []
    :not_listed_by_child(_) | :not_listed_by_parent(_) => []
    :missing_glue(_) | :extra_glue(_) | :unused_glue(_) => []
    :unreachable_glue(_, _) | :glue_not_in_child(_, _) | :address_not_in_glue(_, _) => []
  }
}

fn names_of(fault: Fault) -> List<Name> {
  match fault {
    :beyond_limit(:long_name(name, _) | :bad_label(name, _)) => [name]
    :invisible_byte(name) | :not_a_host_name(name) | :repeated_name_server(name) => [name]
    :different_zone(parent, child) => [parent, child]
    :not_listed_by_child(name) | :not_listed_by_parent(name) => [name]
    :missing_glue(name) | :extra_glue(name) | :unused_glue(name) => [name]
    :unreachable_glue(name, _) | :glue_not_in_child(name, _) | :address_not_in_glue(name, _) => [
      name,
    ]
    :dropped_ds(_, _) => []
    :broken_rule(_, _) | :beyond_limit(:bad_ttl(_)) | :no_name_servers | :bad_ds(_, _) => []
  }
}

fn spelling(name: Name) -> Text {
  if name == Name.read("") { `""` } else { "{name}" }
}

// A word is never empty, so nothing that prints as nothing is found.
fn has_word(fault: Fault, word: Str) -> Bool {
  "{fault}".words().any(it => it == word or it == "{word},")
}
