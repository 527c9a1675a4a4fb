// Times the package as a caller uses it: builds a network from a list of links, measures it with no
// budget and reads the reports. Answers go to standard output, so that two builds can be compared,
// and times go to standard error. Name some of the jobs to run only those.
import netcenter { Goal, Link, Network, NodeSet, Report, Survey, measure, measure_top }
import random
import ../shapes { Shape }

table Job         | shape: Shape | size: Int | max_length: Int | wants_median: Bool {
  large_streets   | :streets     | 1_000_000 | 100             | false
  large_social    | :social      | 1_000_000 | 1               | false
  streets         | :streets     | 100_000   | 100             | true
  social          | :social      | 100_000   | 1               | true
  weighted_social | :social      | 20_000    | 100             | true
  tree            | :tree        | 50_000    | 100             | true
}

// The shapes number nearby nodes alike, which real data seldom does.
fn shuffled_links(job: Job) -> List<Link> {
  var rng = random.new(2), names = List.filled_by(job.size, node => u32(node))
  rng.shuffle(edit names)
  var links = job.shape.links(job.size, job.max_length)
  for edit link in links { (link.from, link.to) = (names[link.from], names[link.to]) }
  links
}

fn members(set: NodeSet) -> Int { (set.exact() else panic("there's no budget")).sum() }

// Adds up each answer over all the pieces.
fn summary(reports: [Report], wants_median: Bool) -> Text {
  var text = "{reports.size} pieces, {reports[0].nodes.size} nodes in the largest"
  text.add(", diameters {reports.sum(piece => piece.diameter.low)}")
  text.add(", radii {reports.sum(piece => piece.radius.low)}")
  text.add(", centers {reports.sum(piece => members(piece.center))}")
  text.add(", rims {reports.sum(piece => members(piece.rim))}")
  if wants_median {
    text.add(", least totals {reports.sum(piece => piece.least_total.low)}")
    text.add(", medians {reports.sum(piece => members(piece.median))}")
  }

  text
}

fn run(job: Job) {
  links = shuffled_links(job)
  goals = Goal.all.filter(goal => job.wants_median or goal is not :median)

  start = Clock.monotonic()
  network = Network.weighted(job.size, links)
  built = Clock.monotonic()
  reports = measure(network, goals)
  answers = summary(reports, job.wants_median)
  end = Clock.monotonic()

  Console.print("{job.name}: {answers}")
  building = (built - start).ms()
  Log.line(
    "{job.name}: {(end - start).ms()} ms, {building} to build, {reports[0].searches} searches"
  )
}

// Ranks the top 100 of a job's network, with no other goals.
fn rank(job: Job) {
  links = shuffled_links(job)
  start = Clock.monotonic()
  pieces = measure_top(Network.weighted(job.size, links), 100)
  found = pieces.flat_map(piece => piece.ranking.exact() else panic("there's no budget"))
  end = Clock.monotonic()

  sums = "nodes {found.sum(entry => entry.node)}, ranks {found.sum(entry => entry.rank)}"
  Console.print("{job.name} top 100: {sums}, totals {found.sum(entry => entry.total)}")
  Log.line("{job.name} top 100: {(end - start).ms()} ms, {pieces[0].report.searches} searches")
}

// Settles ten nodes of a job's network, in a new survey. The time leaves out building the network.
fn settle(job: Job) {
  var survey = Survey.new(Network.weighted(job.size, shuffled_links(job)))
  nodes = List.filled_by(10, at => (at + 1) * job.size / 11)
  start = Clock.monotonic()
  _ = survey.run_nodes(nodes)
  end = Clock.monotonic()

  eccentricities = nodes.sum(node => survey.eccentricity(node).exact() else panic("it was named"))
  totals = nodes.sum(node => survey.total(node).exact() else panic("it was named"))
  Console.print("{job.name} ten nodes: eccentricities {eccentricities}, totals {totals}")
  Log.line("{job.name} ten nodes: {(end - start).ms()} ms, {survey.searches} searches")
}

fn main() {
  names = Env.args()
  for job in Job.all {
    if not names.is_empty() and not names.any(name => name == job.name) { continue }
    run(job)
    if job.wants_median { rank(job) } else { settle(job) }
  }
}
