// Plans for networks of a real size, and prints how long each took. The package checks each plan's
// safety itself, so this is about whether it finishes, whom it keeps supplied and how much it
// restores.

import ./support/networks {
  after_storm, long_line, town, with_reserve, without_any_source, without_middle_source,
}
import ./support/trial { Trial }

fn main() {
  lost_in_town = without_middle_source(town(3, 30))
  lost_in_city = without_middle_source(town(11, 30))
  Trial.run_both_ways("a substation lost in a town", lost_in_town).expect_unserved(at_most: 0)
  Trial.run_both_ways("a substation lost in a city", lost_in_city).expect_unserved(at_most: 0)
  Trial.run_both_ways("a blackout", without_any_source(town(11, 30))).expect_operations(0)
  Trial.run_both_ways("a long line", long_line(5_000)).expect_operations(2)

  // The planner leaves 19 today, which may not be the fewest possible.
  Trial.run_both_ways("a storm", after_storm(town(3, 4))).expect_unserved(at_most: 19)

  // slow/scarce_room.stet tries these two with manual switches.
  Trial.run("too little room for a lost substation", without_middle_source(town(3, 8)))
    .expect_utilization(at_least: 99)
  Trial.run("every source overloaded", town(3, -5)).expect_utilization(at_least: 99)

  Trial.run_both_ways("a substation lost in a town, with a reserve", with_reserve(lost_in_town, 10))
    .expect_unserved(at_most: 0)
  Trial.run_both_ways("a substation lost in a city, with a reserve", with_reserve(lost_in_city, 10))
    .expect_unserved(at_most: 0)

  // The sources that work start at 77% of their capacity, and may only be filled to 80%.
  Trial.run("too large a reserve for a lost substation", with_reserve(lost_in_town, 20))
    .expect_utilization(at_least: 79, at_most: 79)

  // Each source is into its reserve, and is still filled with its own consumers.
  Trial.run("every source overloaded, with a reserve", with_reserve(town(3, -5), 10))
    .expect_utilization(at_least: 99)
}
