// The two slowest networks of test/large.stet, with manual switches. It panics if a plan leaves an
// overload, cuts off a sound supply, or serves less than it does with every switch remote.

import ../test/large { timed_plans, town, without_middle_source }

fn main() {
  _ = timed_plans("too little room for a lost substation", without_middle_source(town(3, 8)))
  _ = timed_plans("every source overloaded", town(3, -5))
}
