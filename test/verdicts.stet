// The large scripts check each thing by itself, so that a failure says which it was.
import delegation { Problem }

// Prints whether a count is the one that's expected, and returns that.
pub fn verdict(what: Str, found: Int, expected: Int) -> Bool {
  if found == expected {
    Console.print("ok: {what}: {found}")
  } else {
    Console.print("FAILED: {what}: {found}, but expected {expected}")
  }

  found == expected
}

// A script fails if any of its verdicts does.
pub fn exit_code(verdicts: [Bool]) -> u8 {
  if verdicts.has(false) { 1 } else { 0 }
}

pub fn count_at_items(problems: [Problem]) -> Int {
  problems.count(problem => problem.place.steps.last() is some(:item(_)))
}
