// Holds what a record's conversion returns to DNS's own limits.
import ./entries { entry_place, entry_steps }
import ./fields { Checked }
import ./limits { Breach, is_name_breach, is_ttl_breach, name_breaches, ttl_breaches }
import ./places { Place }
import ./problems { Problem }
import ./records { Layout, Side }

// Returns a problem for each breach where it first comes, unless the record's own rules have
// reported it. `side` is what the record converts to, and `broken` has the rules that it breaks.
pub fn limit_problems(
  record: any Checked,
  broken: [Problem],
  side: Side,
  layout: Layout<any Checked>,
) -> List<Problem> {
  claim every problem in result {
    problem.fault is :beyond_limit(breach) and is_at(side, layout, problem.place, breach)
  }

  claim every breach: Breach {
    result.count(problem => problem.fault == :beyond_limit(breach))
      == Int(has_breach(side, breach) and not is_left_out(record, broken, breach))
  }

  first_of_each(placed_breaches(side, layout), already_reported(record, broken))
}

fn first_of_each(placed: [(Place, Breach)], left_out: [Breach]) -> List<Problem> {
  claim every problem in result {
    problem.fault is :beyond_limit(breach) and placed.has((problem.place, breach))
  }

  claim every breach: Breach {
    result.count(problem => problem.fault == :beyond_limit(breach))
      == Int(placed.any(it => it.1 == breach) and not left_out.has(breach))
  }

  var seen = Set.of(left_out), problems = List<Problem>()
  for index, (place, breach) in placed {
    invariant every it: Breach {
      seen.has(it) == (left_out.has(it) or any at in 0..index { placed[at].1 == it })
    }

    invariant every it: Breach {
      problems.count(problem => problem.fault == :beyond_limit(it))
        == Int(seen.has(it) and not left_out.has(it))
    }

    if seen.add(breach) {
      problems.push(Problem { place, fault: :beyond_limit(breach) })
    }
  }

  problems
}

pub spec fn has_breach(side: Side, breach: Breach) -> Bool {
  is_name_breach(side.zone, breach)
    or is_ttl_breach(side.ttl, breach)
    or (any server in side.name_servers { is_name_breach(server, breach) })
    or any it in side.addresses {
      is_name_breach(it.name, breach) or is_ttl_breach(it.ttl, breach)
    }
}

// Whether the place is that of a value which has the breach.
pub spec fn is_at(side: Side, layout: Layout<any Checked>, place: Place, breach: Breach) -> Bool {
  (place == layout.zone and is_name_breach(side.zone, breach))
    or (place == layout.whole and is_ttl_breach(side.ttl, breach))
    or (any index, server in side.name_servers {
      is_name_breach(server, breach)
        and place.steps
          == entry_steps(layout.name_servers, index, side.name_servers.size, :name(server))
    })
    or any index, it in side.addresses {
      (is_name_breach(it.name, breach) or is_ttl_breach(it.ttl, breach))
        and place.steps == entry_steps(layout.addresses, index, side.addresses.size, :name(it.name))
    }
}

// Nothing says which field a converted value came from, so this goes by the value alone.
fn already_reported(record: any Checked, broken: [Problem]) -> List<Breach> {
  claim every breach: Breach { result.has(breach) == is_left_out(record, broken, breach) }

  // This saves searching a sound record. It also lets a proof see, for a record of any type, that a
  // breach is never left out of a report that would then be empty.
  if broken.is_empty() { return [] }

  Checked.breaches_in_names(record) + broken.flat_map(problem => {
    match problem.fault {
      :broken_rule(rule, found) if rule.unit == :number => ttl_breaches(found)
      else => []
    }
  })
}

pub spec fn is_left_out(record: any Checked, broken: [Problem], breach: Breach) -> Bool {
  (broken.size > 0 and has_name_with(record, breach))
    or (breach is :bad_ttl(ttl) and is_ttl_breach(ttl, breach) and reports_number(broken, ttl))
}

pub spec fn has_name_with(record: any Checked, breach: Breach) -> Bool {
  Checked.breaches_in_names(record).has(breach)
}

spec fn reports_number(problems: [Problem], number: Int) -> Bool {
  any problem in problems {
    problem.fault is :broken_rule(rule, found) and rule.unit == :number and found == number
  }
}

// Returns a side's breaches in order, as often as they come.
fn placed_breaches(side: Side, layout: Layout<any Checked>) -> List<(Place, Breach)> {
  claim every it in result { is_at(side, layout, it.0, it.1) }
  claim every breach: Breach {
    (any it in result { it.1 == breach }) == has_breach(side, breach)
  }

  var placed = name_breaches(side.zone).map(breach => (layout.zone, breach))
  placed += ttl_breaches(side.ttl).map(breach => (layout.whole, breach))
  for index, server in side.name_servers {
    // What's been placed is the breaches of the side as far as here.
    invariant every breach: Breach {
      (any it in placed { it.1 == breach }) == has_breach(
        Side { ..side, name_servers: side.name_servers[..index], addresses: [] },
        breach,
      )
    }

    placed += name_breaches(server).map(breach => {
      (entry_place(layout.name_servers, index, side.name_servers.size, :name(server)), breach)
    })
  }

  for index, record in side.addresses {
    // So it is here.
    invariant every breach: Breach {
      (any it in placed { it.1 == breach })
        == has_breach(Side { ..side, addresses: side.addresses[..index] }, breach)
    }

    placed += (name_breaches(record.name) + ttl_breaches(record.ttl)).map(breach => {
      (entry_place(layout.addresses, index, side.addresses.size, :name(record.name)), breach)
    })
  }

  placed
}
