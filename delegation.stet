// Checks a DNS delegation before it's published. Start with `check`.

pub module

must be proved
must only panic explicitly

import ./src/agreement
import ./src/conversions { limit_problems }
import ./src/defects { defects }
import ./src/dnssec
import ./src/fields
import ./src/limits
import ./src/names
import ./src/places
import ./src/problems
import ./src/records { child_layout, child_side, parent_layout, parent_side }
import ./src/rules
import ./src/signing

pub type Name = names.Name
pub type Label = names.Label
pub type BadEscape = names.BadEscape

pub type Parent = records.Parent
pub type Child = records.Child
pub type AddressRecord = records.AddressRecord
pub type Ds = dnssec.Ds
pub type DnsKey = dnssec.DnsKey

pub trait Checked = fields.Checked
pub trait ParentRecord = records.ParentRecord
pub trait ChildRecord = records.ChildRecord
pub type Rule = rules.Rule

pub type Problem = problems.Problem
pub type Fault = problems.Fault
pub type Breach = limits.Breach
pub type DsFlaw = signing.DsFlaw
pub type Place = places.Place
pub type Step = places.Step

// Returns every problem with a delegation, or an empty list if it passes. Broken field rules come
// first, then what's beyond DNS's own limits, then the defects of the parent's side, and last the
// disagreements between the two sides. No problem stops the comparison.
pub fn check<P: ParentRecord, C: ChildRecord>(parent: P, child: C) -> List<Problem> {
  parent_broken = check_fields(parent, "parent")
  child_broken = check_fields(child, "child")
  as_parent = parent.as_parent()
  as_child = child.as_child()
  in_parent = parent_layout(parent)
  in_child = child_layout(child)

  beyond_limits = limit_problems(parent, parent_broken, parent_side(as_parent), in_parent)
    + limit_problems(child, child_broken, child_side(as_child), in_child)

  parent_broken
    + child_broken
    + beyond_limits
    + defects(as_parent, in_parent)
    + agreement.disagreements(as_parent, as_child, in_parent, in_child)
}

// Returns a problem for each field rule that one record breaks. Each place begins with `root`.
pub fn check_fields(record: any Checked, root: Str) -> List<Problem> {
  claim every problem in result { problem.fault is :broken_rule(_, _) }
  claim every it: fields.BrokenRule {
    result.count_of(Problem { place: it.place, fault: :broken_rule(it.rule, it.found) })
      == fields.broken_rules(record, root).count_of(it)
  }

  fields.broken_rules(record, root).map(broken => {
    Problem { place: broken.place, fault: :broken_rule(broken.rule, broken.found) }
  })
}

// No delegation makes `check` panic or hang, so the laws in proved.stet leave out none. This is
// here and not there since the walk is proved for the types that this file checks, and needs some.
fn check_always_returns(parent: Parent, child: Child) -> List<Problem> {
  claim never panics
  claim terminates

  check(parent, child)
}
