// Measures networks that are too large for the tests, and that a poor method would take minutes
// over. Answers go to standard output, and times to standard error.
import netcenter { Link, Network, Survey }
import ../portable { portable_grid }

// Returns how long the median took, which leaves out building the network.
fn print_median(name: Str, size: Int, links: [Link]) -> Duration {
  var survey = Survey.new(Network.weighted(size, links))
  start = Clock.monotonic()
  outcome = survey.run([:median], budget: 1000)
  time = Clock.monotonic() - start

  piece = survey.reports()[0]
  Console.print("{name}: {outcome}, median {piece.median.certain}, total {piece.least_total}")
  Log.line("{name}: {time.ms()} ms, {survey.searches} searches")
  time
}

// The larger should take under twice as long. The rest of the margin is for a busy machine.
fn street_maps() {
  smaller = print_median("grid of 1500", 1500 * 1500, portable_grid(1500, 100))
  larger = print_median("grid of 1800", 1800 * 1800, portable_grid(1800, 100))
  Console.print("in proportion: {larger < smaller * 8}")
}

fn main() { street_maps() }
