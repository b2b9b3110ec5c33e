// Judges each job of a crew stage. Jobs share no source, at the pause or at the end.

import switching { Edge, Network }
import ../model

// The switches that a job moves, and the working sources that it takes in.
data Job { switches: List<Int>, sources: Set<Int> }

// The working sources that feed either end of the edge.
fn sources_at(network: Network, edge: Edge) -> List<Int> {
  (from, to) = (model.reach(network, Int(edge.from)), model.reach(network, Int(edge.to)))
  List
    .filled_by(from.size, at => at)
    .filter(at => (from[at] or to[at]) and network.nodes[at].is_working_source())
}

fn jobs_of(start: Network, end: Network) -> List<Job> {
  var jobs = List<Job>()
  for at, edge in start.edges {
    if edge == end.edges[at] { continue }
    sources = Set.of(sources_at(start, edge) + sources_at(end, edge))
    var job = Job { switches: [at], sources }
    for other in jobs.filter(each => each.sources.has_any(sources)) {
      job.switches.extend(other.switches)
      job.sources.add_all(other.sources)
    }

    jobs.retain(each => not each.sources.has_any(sources))
    jobs.push(job)
  }

  jobs
}

// The start, with just this job's switches moved.
fn after_job(start: Network, end: Network, job: Job) -> Network {
  var after = copy start
  for at in job.switches { after.edges[at] = end.edges[at] }
  after
}

// It can only cut off a fault if there was no pause.
fn gains(given: Network, start: Network, after: Network) -> Bool {
  (was_live, is_live) = (model.live_nodes(start), model.live_nodes(after))
  (before, now) = (model.excesses(start), model.excesses(after))
  model.served(after) > model.served(start)
    or model.soundly_supplied(given).any(at => is_live[at] and not was_live[at])
    or List.filled_by(now.size, at => now[at] < before[at]).has(true)
    or model.fed_faults(after) != model.fed_faults(start)
}

// `start` is the pause, or the network as it was given if there's none. Returns how many jobs
// there are.
pub fn expect_each_job_gains(given: Network, start: Network, end: Network) -> Int {
  jobs = jobs_of(start, end)
  for job in jobs { expect gains(given, start, after_job(start, end, job)) }
  jobs.size
}

// A job that needs no crew may only wait for one if the pause would otherwise lose a supply that's
// sound for the remote stage, or serve less.
pub fn expect_each_job_needs_a_crew(given: Network, pause: Network, end: Network) {
  for job in jobs_of(pause, end) {
    if job.switches.any(at => given.edges[at].is_manual) { continue }
    after = after_job(pause, end, job)
    is_live = model.live_nodes(after)
    expect model.served(after) < model.served(pause)
      or model.soundly_supplied(model.with_manual_switches_fixed(given)).any(at => not is_live[at])
  }
}
