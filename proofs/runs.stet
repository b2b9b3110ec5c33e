// Why two safe runs, one after the other, make a safe run.

part of rules

pub proof fn safe_runs_join(
  start: Network,
  first: [Operation],
  middle: Network,
  second: [Operation],
  end: Network,
) {
  require is_safe_run(start, first, middle)
  claim if is_safe_run(middle, second, end) { is_safe_run(start, first + second, end) }
  decreases second.size

  if second.size > 0 {
    earlier = second[..second.size - 1]
    prove every before: Network {
      if is_safe_run(middle, earlier, before) { is_safe_run(start, first + earlier, before) }
    } by {
      safe_runs_join(start, first, middle, earlier, before)
    }
  }
}
