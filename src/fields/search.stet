// Searches an item of a named list for the name or the DS that a problem speaks of.

part of fields

// What a problem with one entry of a list speaks of.
pub type Subject = name(read Name) | ds(read Ds)

// Whether the list has an item at this index which holds the subject.
pub fn ListField.item_holds(self, index: Int, subject: Subject) -> Bool {
  Checked.item_holds(@record, @path, index, subject)
}

// These answer for `item_holds`, which follows the list's path to the item.

fn item_in_record_holds<R: record of Checked>(
  record: R,
  path: [Step],
  index: Int,
  subject: Subject,
) -> Bool {
  first = path.first() else return false
  for part in R {
    if step_to(part.name, part.index) == first {
      return Checked.item_holds(record[part], path[1..], index, subject)
    }
  }

  false
}

fn item_in_wrapper_holds<W: wrapper of Checked>(
  wrapper: W,
  path: [Step],
  index: Int,
  subject: Subject,
) -> Bool {
  for part in W {
    return Checked.item_holds(wrapper[part], path, index, subject)
  }

  false
}

fn item_in_optional_holds<T: Checked>(
  optional: T?,
  path: [Step],
  index: Int,
  subject: Subject,
) -> Bool {
  optional is some(value) and Checked.item_holds(value, path, index, subject)
}

fn item_in_list_holds<T: Checked>(list: List<T>, index: Int, subject: Subject) -> Bool {
  list.get(index) is some(item) and Checked.holds(item, subject)
}

// These answer for `holds`, which goes through each part of the item that's checked.

fn record_holds<R: record of Checked>(record: R, subject: Subject) -> Bool {
  for part in R {
    if Checked.holds(record[part], subject) { return true }
  }

  false
}

fn variant_holds<V: variant of Checked>(variant: V, subject: Subject) -> Bool {
  match variant {
    for case(values) => {
      for part in case {
        if Checked.holds(values[part], subject) { return true }
      }

      false
    }
  }
}

fn wrapper_holds<W: wrapper of Checked>(wrapper: W, subject: Subject) -> Bool {
  for part in W { return Checked.holds(wrapper[part], subject) }
  false
}

fn optional_holds<T: Checked>(optional: T?, subject: Subject) -> Bool {
  optional is some(value) and Checked.holds(value, subject)
}

fn list_holds<T: Checked>(list: List<T>, subject: Subject) -> Bool {
  list.any(item => Checked.holds(item, subject))
}

fn name_holds(name: Name, subject: Subject) -> Bool { subject is :name(it) and name == it }

fn ds_holds(ds: Ds, subject: Subject) -> Bool { subject is :ds(it) and ds == it }

fn text_holds(text: Text, subject: Subject) -> Bool {
  match subject {
    :name(name) => Name.read(text) == name
    :ds(ds) => Ds.read(text) == ds
  }
}
