// Why a list that's refused for a true reason isn't safe, so that no safe list is ever refused.

part of reasons

proof fn run_has_one_result(start: Network, operations: [Operation], one: Network, other: Network) {
  require rules.is_safe_run(start, operations, one), rules.is_safe_run(start, operations, other)
  claim one == other
  decreases operations.size

  if operations.last() is some(last) {
    earlier = operations[..operations.size - 1]
    prove every a: Network {
      every b: Network {
        if rules.is_safe_run(start, earlier, a) and rules.is_safe_run(start, earlier, b) { a == b }
      }
    } by {
      run_has_one_result(start, earlier, a, b)
    }
  }
}

proof fn stopped_run_is_unsafe(
  start: Network,
  operations: [Operation],
  problem: Problem,
  step: Size,
  end: Network,
) {
  require stops_run(start, operations, problem, step)
  claim not rules.is_safe_run(start, operations, end)
  decreases operations.size

  earlier = operations[..operations.size - 1]
  if step < earlier.size {
    prove every before: Network { not rules.is_safe_run(start, earlier, before) } by {
      stopped_run_is_unsafe(start, earlier, problem, step, before)
    }
  } else {
    prove every a: Network {
      every b: Network {
        if rules.is_safe_run(start, earlier, a)
            and stops_step(a, operations[step], problem)
            and rules.is_safe_run(start, earlier, b) {
          not rules.is_safe_step(b, operations[step], end)
        }
      }
    } by {
      run_has_one_result(start, earlier, a, b)
    }
  }
}

pub proof fn true_refusal_is_needed(
  start: Network,
  operations: [Operation],
  problem: Problem,
  step: Size?,
) {
  require stops_run(start, operations, problem, step)
  claim if is_well_formed(start) {
    every end: Network {
      if rules.is_safe_run(start, operations, end) {
        any part: Part { rules.is_fed_fault(end, part) }
      }
    }
  }

  if step is some(index) {
    prove every end: Network { not rules.is_safe_run(start, operations, end) } by {
      stopped_run_is_unsafe(start, operations, problem, index, end)
    }
  } else {
    prove every a: Network {
      every b: Network {
        if rules.is_safe_run(start, operations, a) and rules.is_safe_run(start, operations, b) {
          a == b
        }
      }
    } by {
      run_has_one_result(start, operations, a, b)
    }
  }
}
