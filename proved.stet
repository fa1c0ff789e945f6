// Laws about several calls. This file is only here for its proofs, and users can't import it.
import ./delegation { Child, Label, Name, Parent, check }
import ./src/problems { reports }

// However two names are spelled, they're equal exactly when they match label by label.
pub proof fn names_ignore_ascii_case(a: [Label], b: [Label]) {
  claim (Name.from_labels(a) == Name.from_labels(b)) == (a.size == b.size and ends_with(a, b))
}

// However they're spelled, a name is inside a zone exactly when its last labels are the zone's.
pub proof fn inside_goes_by_whole_labels(name: [Label], zone: [Label]) {
  claim Name.from_labels(name).is_inside(Name.from_labels(zone)) == ends_with(name, zone)
}

// A zone can't capture a neighbor whose label merely ends with its own, as example.com's does with
// ample.com's.
pub proof fn a_longer_label_is_outside(name: Name, zone: Name) {
  require 1 <= zone.labels.size <= name.labels.size
  require name.labels[name.labels.size - zone.labels.size].size > zone.labels[0].size
  claim not name.is_inside(zone)
}

// Glue is asked for exactly when one of the parent's name servers is inside the zone and has none.
pub proof fn glue_is_required_exactly_inside(parent: Parent, child: Child, name: Name) {
  claim reports(check(parent, child), :missing_glue(name))
    == (parent.name_servers.has(name)
      and name.is_inside(parent.zone)
      and every record in parent.glue { record.name != name })
}

// Glue is called extra exactly when its name is outside the zone.
pub proof fn glue_is_extra_exactly_outside(parent: Parent, child: Child, name: Name) {
  claim reports(check(parent, child), :extra_glue(name))
    == (not name.is_inside(parent.zone) and any record in parent.glue { record.name == name })
}

// The definitions below come from SPEC.md's words, and share nothing with the code.

spec fn ends_with(name: [Label], zone: [Label]) -> Bool {
  name.size >= zone.size
    and every i in 0..zone.size { is_same_label(name[name.size - zone.size + i], zone[i]) }
}

spec fn is_same_label(a: Label, b: Label) -> Bool {
  a.size == b.size and every i in 0..a.size { is_same_byte(a[i], b[i]) }
}

spec fn is_same_byte(a: u8, b: u8) -> Bool {
  a == b or ('A' <= a <= 'Z' and b == a + 32) or ('A' <= b <= 'Z' and a == b + 32)
}
