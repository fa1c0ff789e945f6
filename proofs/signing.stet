// Which DS records are reported.

part of proved

// A signed delegation that passes can be validated with each of its algorithms.
pub proof fn each_algorithm_that_passes_has_a_match<P: ParentRecord, C: ChildRecord>(
  parent: P,
  child: C,
  ds: Ds,
) {
  claim if check(parent, child) returns problems
      and problems.size == 0
      and parent.as_parent().ds.has(ds) {
    any it in parent.as_parent().ds {
      it.algorithm == ds.algorithm
        and matches_usable_key(it, parent.as_parent().zone, child.as_child().keys)
    }
  }

  if check(parent, child) returns _ { only_consistent_own_records_pass(parent, child) }
}

// Nobody is told to change a DS that works.
pub proof fn a_matching_ds_is_never_reported<P: ParentRecord, C: ChildRecord>(
  parent: P,
  child: C,
  ds: Ds,
  flaw: DsFlaw,
) {
  claim if check(parent, child) returns problems
      and matches_usable_key(ds, parent.as_parent().zone, child.as_child().keys) {
    not reports(problems, :bad_ds(ds, flaw))
  }
}

// A SHA-1 digest that was cut short or mislabeled doesn't get through, whatever is beside it.
pub proof fn a_sha1_ds_of_the_wrong_size_is_reported<P: ParentRecord, C: ChildRecord>(
  parent: P,
  child: C,
  ds: Ds,
) {
  require ds.digest_type == 1, ds.digest.size != 20
  claim if check(parent, child) returns problems and parent.as_parent().ds.has(ds) {
    reports(problems, :bad_ds(ds, :wrong_digest_size))
  }
}

// Nobody is turned away for a SHA-1 DS that they were given along with one that works.
pub proof fn a_spare_sha1_ds_is_never_reported<P: ParentRecord, C: ChildRecord>(
  parent: P,
  child: C,
  ds: Ds,
  flaw: DsFlaw,
) {
  claim if check(parent, child) returns problems
      and is_spare_sha1(parent.as_parent(), child.as_child(), ds) {
    not reports(problems, :bad_ds(ds, flaw))
  }
}

// However SHA-1 DS records are added, removed or changed, the others get the same flaws.
pub proof fn sha1_changes_no_other_ds<P: ParentRecord, C: ChildRecord>(
  parent: P,
  changed: P,
  child: C,
  ds: Ds,
  flaw: DsFlaw,
) {
  require ds.digest_type != 1
  claim if check(parent, child) returns problems
      and check(changed, child) returns changed_problems
      and is_same_apart_from_sha1(parent.as_parent(), changed.as_parent()) {
    reports(problems, :bad_ds(ds, flaw)) == reports(changed_problems, :bad_ds(ds, flaw))
  }

  if check(parent, child) returns _ and check(changed, child) returns _ {
    sha1_changes_no_other_flaw(parent.as_parent(), changed.as_parent(), child.as_child(), ds)
  }
}

// Definitions. A match and each flaw are defined beside their code, in src/signing.stet.

// The DS has a SHA-1 digest of the right length, and its algorithm works without it.
spec fn is_spare_sha1(parent: Parent, child: Child, ds: Ds) -> Bool {
  ds.digest_type == 1
    and ds.digest.size == 20
    and has_match(ds.algorithm, parent.zone, parent.ds, child.keys)
}

spec fn is_same_apart_from_sha1(a: Parent, b: Parent) -> Bool {
  a.zone == b.zone
    and (every ds in a.ds { ds.digest_type == 1 or b.ds.has(ds) })
    and every ds in b.ds { ds.digest_type == 1 or a.ds.has(ds) }
}

// Lemmas

proof fn sha1_changes_no_other_flaw(a: Parent, b: Parent, child: Child, ds: Ds) {
  claim if ds.digest_type != 1 and is_same_apart_from_sha1(a, b) {
    a.ds.has(ds) == b.ds.has(ds)
      and flaw_of(ds, a.zone, a.ds, child.keys) == flaw_of(ds, b.zone, b.ds, child.keys)
  }
}
