// A storm has brought down the line to the mill. The hospital beyond it has a tie to the east
// feeder, which only has room for it once the school has moved to the south one.
import switching { EdgeId, Network }

fn town() -> Network {
  var network = Network {}
  north = network.add_source("north", capacity: 900)
  east = network.add_source("east", capacity: 600)
  south = network.add_source("south", capacity: 500)

  mill = network.add_consumer("mill", load: 300)
  hospital = network.add_consumer("hospital", load: 350, priority: 2)
  farms = network.add_consumer("farms", load: 120)
  shops = network.add_consumer("shops", load: 200)
  school = network.add_consumer("school", load: 250, priority: 1)
  houses = network.add_consumer("houses", load: 220)

  pole = network.add_junction("pole")
  network.add_edge("north breaker", north, pole, capacity: 900, position: :closed)
  mill_line = network.add_edge("mill line", pole, mill, capacity: 900, position: :fixed)
  network.add_edge("hospital switch", mill, hospital, capacity: 600, position: :closed)
  network.add_edge("farm switch", hospital, farms, capacity: 200, position: :closed)
  network.add_edge("east breaker", east, shops, capacity: 600, position: :closed)
  network.add_edge("school switch", shops, school, capacity: 400, position: :closed)
  network.add_edge("south breaker", south, houses, capacity: 500, position: :closed)
  network.add_edge("hospital tie", hospital, shops, capacity: 500, position: :open)
  network.add_edge("school tie", school, houses, capacity: 300, position: :open)

  network.edges[mill_line].is_faulted = true
  network
}

fn main() {
  network = town()
  plan = switching.plan(network)
  for step, operation in plan.operations {
    Console.print("{step + 1}. {network.describe(operation)}")
  }

  Console.print("")
  for id: EdgeId, edge in plan.network.edges {
    if plan.edge_loads[id] > 0 {
      Console.print("{edge.name}: {plan.edge_loads[id]} of {edge.capacity}")
    }
  }

  Console.print("")
  for consumer in plan.unserved { Console.print("unserved: {network.nodes[consumer].name}") }
  for part in plan.overloaded { Console.print("still overloaded: {network.name_of(part)}") }
}
