// Where a problem with one entry of a converted list is put: at the item of the record's own list
// that the entry seems to come from, or else at the whole field.
import ./fields { Checked, ListField, Subject }
import ./places { Place, Step }
import ./problems { Fault, Problem, reports }

// The place for a problem that speaks of this subject, in the entry at `index` of `count`. A
// conversion may drop, add or move entries, so neither the index nor an equal count shows that the
// entry came from that item.
pub fn entry_place(
  list: ListField<any Checked>,
  index: Int,
  count: Int,
  subject: Subject?,
) -> Place {
  claim result.steps == entry_steps(list, index, count, subject)

  is_at_item = count == list.size and subject is some(it) and list.item_holds(index, it)
  if is_at_item { list.place.item(index) } else { list.place }
}

// Returns a problem for each entry that has a fault.
pub fn problems_in<T>(
  entries: [T],
  list: ListField<any Checked>,
  fault_of: fn(T) -> Fault?,
) -> List<Problem> {
  claim every fault: Fault {
    reports(result, fault) == any entry in entries { fault_of(entry) == fault }
  }

  claim every problem: Problem {
    result.count_of(problem)
      == count_at(entries, list, problem, entry => fault_of(entry) == problem.fault)
  }

  var problems = List<Problem>()
  for index, entry in entries {
    invariant every problem: Problem {
      problems.count_of(problem) == count_first(
        index,
        entries.size,
        list,
        problem,
        at => entries.get(at) is some(it) and fault_of(it) == problem.fault,
      )
    }

    if fault_of(entry) is some(fault) {
      problems.push(Problem {
        place: entry_place(list, index, entries.size, fault.subject()),
        fault,
      })
    }
  }

  problems
}

// The claims' own definition of that place. It takes the search of an item from the code.
pub spec fn entry_steps(
  list: ListField<any Checked>,
  index: Int,
  count: Int,
  subject: Subject?,
) -> [Step] {
  // Most proofs don't need to look inside, and are far slower if they do.
  opaque

  has_item = count == list.size
    and subject is some(it)
    and Checked.item_holds(list.record, list.path, index, it)
  if has_item { list.place.steps + [:item(index)] } else { list.place.steps }
}

// Counts the entries that are a problem's subject, and that its place stands for.
pub spec fn count_at<T: Exact>(
  entries: [T],
  list: ListField<any Checked>,
  problem: Problem,
  is_subject: fn(T) -> Bool,
) -> Int {
  count_first(
    entries.size,
    entries.size,
    list,
    problem,
    index => entries.get(index) is some(entry) and is_subject(entry),
  )
}

// The same by index, for the first `done` of `count` entries. The whole field may stand for any
// number of them, but an item stands for only one.
pub spec fn count_first(
  done: Int,
  count: Int,
  list: ListField<any Checked>,
  problem: Problem,
  is_subject: fn(Int) -> Bool,
) -> Int {
  steps = problem.place.steps
  subject = problem.fault.subject()
  if problem.place == list.place {
    return range_list(0, done).count(index => {
      is_subject(index) and steps == entry_steps(list, index, count, subject)
    })
  }

  Int(
    steps.last() is some(:item(index))
      and 0 <= index < done
      and is_subject(index)
      and steps == entry_steps(list, index, count, subject)
  )
}
