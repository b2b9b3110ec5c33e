// Why a plan keeps its network's reserve, and why a total can only go up by new load.

part of rules

proof fn safe_run_moves_only_switches(start: Network, operations: [Operation], end: Network) {
  require is_safe_run(start, operations, end)
  claim end.nodes == start.nodes and end.reserve == start.reserve
  decreases operations.size

  if operations.size > 0 {
    earlier = operations[..operations.size - 1]
    prove every before: Network {
      if is_safe_run(start, earlier, before) {
        before.nodes == start.nodes and before.reserve == start.reserve
      }
    } by {
      safe_run_moves_only_switches(start, earlier, before)
    }
  }
}

pub proof fn more_load_is_new_load(start: Network, operations: [Operation], end: Network) {
  require is_safe_run(start, operations, end), keeps_reserve(start, end)
  claim end.reserve == start.reserve and fills_no_reserve(start, end)

  safe_run_moves_only_switches(start, operations, end)
}

// The remote stage sees the same paths, and so the same load as new.
pub proof fn marks_make_no_load_new(start: Network, end: Network) {
  require keeps_reserve(without_crew(start), end)
  claim keeps_reserve(start, end)

  prove every path: Path {
    every node in 0..end.nodes.size {
      if supplies(without_crew(start), path, node) { supplies(start, path, node) }
    }
  }
}
