// Measures networks that are too large for the tests, and that a poor method would take minutes
// over. Answers go to standard output, and times to standard error.
import netcenter { Goal, Link, Network, Survey }
import ../portable { portable_ferries, portable_grid, portable_hub, portable_social }

// Returns how long the median took, which leaves out building the network.
fn print_median(name: Str, size: Int, links: [Link]) -> Duration {
  var survey = Survey.new(Network.weighted(size, links))
  start = Clock.monotonic()
  outcome = survey.run([:median], budget: 1000)
  time = Clock.monotonic() - start

  piece = survey.reports()[0]
  Console.print("{name}: {outcome}, median {piece.median.certain}, total {piece.least_total}")
  Log.line("{name}: {time.ms()} ms, {survey.searches} searches")
  time
}

// The larger should take under twice as long. The rest of the margin is for a busy machine.
fn street_maps() {
  smaller = print_median("grid of 1500", 1500 * 1500, portable_grid(1500, 100))
  larger = print_median("grid of 1800", 1800 * 1800, portable_grid(1800, 100))
  Console.print("in proportion: {larger < smaller * 8}")
}

// Each budget is about three times what the rim takes in a new survey.
fn first_looks() {
  sparse = Network.weighted(1_000_000, portable_social(1_000_000, 1, links_each: 2))
  print_rim("sparse after the diameter", after_look(sparse, [:diameter], 6), 2000)
  print_rim("sparse after all goals", after_look(sparse, Goal.all, 10), 2000)
  social = Network.weighted(400_000, portable_social(400_000, 1))
  print_rim("social after the diameter", after_look(social, [:diameter], 6), 27_000)
}

fn after_look(take network: Network, goals: [Goal], budget: Size) -> Survey {
  var survey = Survey.new(network)
  _ = survey.run(goals, budget)
  survey
}

fn print_rim(name: Str, take survey: Survey, budget: Size) {
  outcome = survey.run([:rim], budget)
  piece = survey.reports()[0]
  rim = "{piece.rim.certain.size} nodes that add up to {piece.rim.certain.sum()}"
  Console.print("{name}: {outcome}, diameter {piece.diameter}, rim of {rim}")
  Log.line("{name}: {survey.searches} searches")
}

fn main() {
  street_maps()
  first_looks()
  one_more_link = portable_hub(400_000, 100) + [Link { from: 1, to: 2, length: 1 }]
  _ = print_median("hub", 400_000, one_more_link)
  closed_ferries = portable_grid(500, 100) + portable_ferries(500 * 500, 3000, 1_000_000)
  _ = print_median("ferries", 500 * 500, closed_ferries)
}
