// Checks a DNS delegation before it's published.

pub module

must be proved

import ./src/fields
import ./src/names
import ./src/places
import ./src/rules

pub type Label = names.Label
pub type Name = names.Name
pub type BadEscape = names.BadEscape
pub type Rule = rules.Rule
pub type Place = places.Place
pub type Step = places.Step
pub trait Checked = fields.Checked
