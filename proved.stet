// Laws about several calls. This module is only here for its proofs, and users can't import it.
//
// Each topic has a file in proofs/, with its laws, their definitions and their lemmas.
//
// A law with type parameters is about records of any type, as their conversions describe them. A
// conversion may panic, so it covers the calls that return. Don't call one from a law about
// particular records, or it would be proved only for those.

part proofs/agreement
part proofs/defects
part proofs/field_rules
part proofs/glue
part proofs/limits
part proofs/names
part proofs/panics
part proofs/places
part proofs/signing

must be proved

import addr { Addr }
import time
import ./delegation {
  AddressRecord, Breach, Checked, Child, ChildRecord, DnsKey, Ds, DsFlaw, Fault, Label, Name,
  Parent, ParentRecord, Place, Problem, Rule, Step, check, check_fields,
}
import ./src/agreement { disagreements, has_disagreement }
import ./src/conversions { has_breach, has_name_with, is_at, is_left_out }
import ./src/defects { can_name_a_host, defects, has_defect, is_visible_ascii, leads_nowhere }
import ./src/entries { entry_steps }
import ./src/fields { BrokenRule, is_due }
import ./src/limits { is_name_breach, is_ttl_breach, label_rule, name_rule, ttl_rule }
import ./src/names { pieces, spelled_labels }
import ./src/problems { reports }
import ./src/records { Side, child_layout, child_side, gives, parent_layout, parent_side }
import ./src/reporting { is_repeat, parent_subjects, subjects }
import ./src/signing { flaw_of, has_key_for, has_match, matches_usable_key }

// The package's own records convert to themselves, and `check_always_returns` for them. So a law
// about records of any type holds of a Parent and a Child as they are, on every call.
pub proof fn a_parent_and_a_child_convert_to_themselves(parent: Parent, child: Child) {
  claim parent.as_parent() == parent, child.as_child() == child
}
