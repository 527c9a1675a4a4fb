// Prints how many searches each goal, the top 10 and the top 100 take in the largest piece of some
// made-up networks.
import netcenter { Goal, Network, Outcome, Survey }
import ./shapes { Shape }

fn cost(network: Network, run: fn(edit Survey) -> Outcome) -> Text {
  start = Clock.monotonic()
  var survey = Survey.new(network)
  mark = if run(edit survey) is :finished { "" } else { ", out of budget" }
  "{survey.reports()[0].searches} ({(Clock.monotonic() - start).ms()} ms{mark})"
}

fn main() -> u8 {
  numbers = Env.args().map(arg => arg.to_int())
  [some(size), some(max_length), some(budget)] = numbers else return usage()
  if size < 1 or max_length < 1 or budget < 0 { return usage() }

  for shape in Shape.all {
    links = shape.links(size, max_length)
    start = Clock.monotonic()
    network = Network.weighted(size, links)
    built = "built in {(Clock.monotonic() - start).ms()} ms"
    var costs = List<Text>()
    for goal in Goal.all {
      costs.push("{goal.name} {cost(network, (edit survey) => survey.run([goal], budget))}")
    }

    for top in [10, 100] {
      costs.push("top {top} {cost(network, (edit survey) => survey.run_top(top, [], budget))}")
    }

    Console.print("{shape.name}: {built}, {costs.join(", ")}")
  }

  0
}

fn usage() -> u8 {
  Log.line("usage: bench NODES MAX_LENGTH BUDGET")
  2
}
