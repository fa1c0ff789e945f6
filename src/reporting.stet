// How the claims say what's reported, for defects and disagreements alike. There's no code here.
import ./entries { count_at, count_first }
import ./fields { Checked, ListField }
import ./names { Name }
import ./problems { Fault, Problem, reports }
import ./records { Child, Layout, Parent }

// The problems have just the faults that are due, and have each once for each of its subjects.
pub spec fn reports_exactly(
  problems: [Problem],
  is_due: fn(Fault) -> Bool,
  subjects_of: fn(Problem) -> Int,
) -> Bool {
  (every fault: Fault { reports(problems, fault) == is_due(fault) }) and every problem: Problem {
    problems.count_of(problem) == if is_due(problem.fault) { subjects_of(problem) } else { 0 }
  }
}

// How many things at the problem's place are what its fault speaks of.
pub spec fn subjects(
  parent: Parent,
  child: Child,
  in_parent: Layout<any Checked>,
  in_child: Layout<any Checked>,
  problem: Problem,
) -> Int {
  parent_subjects(parent, in_parent, problem) + child_subjects(child, in_child, problem)
}

pub spec fn parent_subjects(parent: Parent, layout: Layout<any Checked>, problem: Problem) -> Int {
  servers = parent.name_servers
  match problem.fault {
    :invisible_byte(_) => Int(problem.place == layout.zone)
    :no_name_servers => Int(problem.place == layout.name_servers.place)
    :not_a_host_name(name) | :not_listed_by_child(name) | :missing_glue(name) =>
      count_at(servers, layout.name_servers, problem, it => it == name)
    :repeated_name_server(_) => repeats_at(servers, servers.size, layout.name_servers, problem)
    :extra_glue(name) | :unused_glue(name) =>
      count_at(parent.glue, layout.addresses, problem, it => it.name == name)
    :unreachable_glue(name, address) | :glue_not_in_child(name, address) => count_at(
      parent.glue,
      layout.addresses,
      problem,
      it => it.name == name and it.address == address,
    )
    :dropped_ds(_, _) => Int(problem.place == layout.ds.place)
    :bad_ds(ds, _) => count_at(parent.ds, layout.ds, problem, it => it == ds)
    else => 0
  }
}

pub spec fn child_subjects(child: Child, layout: Layout<any Checked>, problem: Problem) -> Int {
  match problem.fault {
    :different_zone(_, _) => Int(problem.place == layout.zone)
    :not_listed_by_parent(name) =>
      count_at(child.name_servers, layout.name_servers, problem, it => it == name)
    :address_not_in_glue(name, address) => count_at(
      child.addresses,
      layout.addresses,
      problem,
      it => it.name == name and it.address == address,
    )
    else => 0
  }
}

// Counts the repeats that a problem is about, among the first `done` servers.
pub spec fn repeats_at(
  servers: [Name],
  done: Int,
  list: ListField<any Checked>,
  problem: Problem,
) -> Int {
  :repeated_name_server(name) = problem.fault else return 0
  count_first(done, servers.size, list, problem, index => is_repeat(servers, index, name))
}

// Whether the name is at this index, and also before it.
pub spec fn is_repeat(servers: [Name], index: Int, name: Name) -> Bool {
  servers.get(index) == name and servers[..index].has(name)
}
