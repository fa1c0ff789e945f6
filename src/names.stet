// Domain names, and the test of whether one lies inside a zone.

// A label may hold any bytes, even a dot.
pub type Label = List<u8>

// A domain name, with its leftmost label first. The root has no labels.
//
// Its letters are kept in lower case, so that `==`, a Set and a Map all ignore ASCII case. It may
// be too long or have an empty label, since a record has to hold a bad name for that to be
// reported.
pub type Name { pub readonly labels: List<Label> }

pub Name is Equal

pub fn Name.from_labels(labels: [Label]) -> Name {
  claim result.labels.size == labels.size
  claim every i in 0..labels.size { result.labels[i] == labels[i].lower_ascii() }

  Name { labels: labels.map(label => label.lower_ascii()) }
}

// Whether this name is the zone or lies below it.
pub fn Name.is_inside(self, zone: Name) -> Bool {
  claim result == any extra in 0..=@labels.size { @labels[extra..] == zone.labels }

  extra = @labels.size - zone.labels.size
  extra >= 0 and @labels[extra..] == zone.labels
}
