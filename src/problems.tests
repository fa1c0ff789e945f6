import addr

test "a problem shows each name that it speaks of" (fault: Fault) {
  expect names_of(fault).all(name => has_word(fault, spelling(name)))
}

test "so it does when the name has only empty labels, or none" {
  name = Name.from_labels(List.filled(each(0..4), List<u8>()))
  other = Name("example.com")
  address = addr.Addr.v4(1)
  fault: Fault = each(
    :different_zone(name, other),
    :different_zone(other, name),
    :not_listed_by_child(name),
    :not_listed_by_parent(name),
    :missing_glue(name),
    :extra_glue(name),
    :unused_glue(name),
    :glue_not_in_child(name, address),
    :address_not_in_glue(name, address),
  )

  expect has_word(fault, spelling(name))
}

fn names_of(fault: Fault) -> List<Name> {
  match fault {
    :different_zone(parent, child) => [parent, child]
    :not_listed_by_child(name) | :not_listed_by_parent(name) => [name]
    :missing_glue(name) | :extra_glue(name) | :unused_glue(name) => [name]
    :glue_not_in_child(name, _) | :address_not_in_glue(name, _) => [name]
    :broken_rule(_, _) | :no_name_servers => []
  }
}

fn spelling(name: Name) -> Text {
  if name == Name.read("") { `""` } else { "{name}" }
}

// A word is never empty, so nothing that prints as nothing is found.
fn has_word(fault: Fault, word: Str) -> Bool {
  "{fault}".words().any(it => it == word or it == "{word},")
}
