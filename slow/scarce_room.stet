// The two slowest networks of test/large.stet, with manual switches. It panics if a plan leaves an
// overload, cuts off a sound supply, or serves less than it does with every switch remote.

import ../test/support/networks { town, without_middle_source }
import ../test/support/trial { Trial }

fn main() {
  Trial.run_both_ways("too little room for a lost substation", without_middle_source(town(3, 8)))
  Trial.run_both_ways("every source overloaded", town(3, -5))
}
