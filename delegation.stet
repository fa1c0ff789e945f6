// Checks a DNS delegation before it's published.

pub module

must be proved

import ./src/names
import ./src/rules

pub type Label = names.Label
pub type Name = names.Name
pub type BadEscape = names.BadEscape
pub type Rule = rules.Rule
