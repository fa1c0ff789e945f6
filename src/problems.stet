// What a check reports.
import ./names { Name }
import ./places { Place }
import ./rules { Rule }

pub data Problem { place: Place, fault: Fault }

pub type Fault =
  // The field's number, size or count is `found`, which the rule doesn't allow.
  | broken_rule(rule: Rule, found: Int)
  // The child's record is for another zone than the one that the parent delegates.
  | different_zone(parent: Name, child: Name)
  // The parent lists no name server.
  | no_name_servers
  // Only the parent lists this name server.
  | not_listed_by_child(Name)
  // Only the child lists this name server.
  | not_listed_by_parent(Name)

pub Problem is Shown {
  fn text(self) -> Text { "{@place}: {@fault}" }
}

pub Fault is Shown {
  fn text(self) -> Text {
    match self {
      :broken_rule(rule, found) => rule.complaint(found)
      :different_zone(parent, child) => "is {child}, but the parent delegates {parent}"
      :no_name_servers => "has no name server"
      :not_listed_by_child(name) => "the child doesn't list {name} as a name server"
      :not_listed_by_parent(name) => "the parent doesn't list {name} as a name server"
    }
  }
}

pub spec fn reports(problems: [Problem], fault: Fault) -> Bool {
  any problem in problems { problem.fault == fault }
}
