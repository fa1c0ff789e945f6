// When glue is required, and when it's extra.

part of proved

// Glue is asked for exactly when one of the parent's name servers is inside the zone and has none,
// and is called extra exactly when its name is outside the zone.
pub proof fn own_records_need_glue_exactly_inside<P: ParentRecord, C: ChildRecord>(
  parent: P,
  child: C,
  name: Name,
) {
  claim if check(parent, child) returns problems {
    reports(problems, :missing_glue(name)) == lacks_required_glue(parent.as_parent(), name)
      and reports(problems, :extra_glue(name)) == has_glue_outside(parent.as_parent(), name)
  }
}

// These definitions come from SPEC.md. The only code that they share is `is_inside`, whose laws are
// in names.stet.

spec fn lacks_required_glue(parent: Parent, name: Name) -> Bool {
  parent.name_servers.has(name)
    and name.is_inside(parent.zone)
    and every record in parent.glue { record.name != name }
}

spec fn has_glue_outside(parent: Parent, name: Name) -> Bool {
  not name.is_inside(parent.zone) and any record in parent.glue { record.name == name }
}
