// Tries random extensions: against the same crack drawn as one chain, and against the rule's words.
import random { Rng }
import ./comparison { compare }
import ./geometry { Point, distance, point }
import ./loan { Loan }
import ./microscope
import ./pairing { Group, Link, Traces }
import ./sketch { portrait, positions, with_cracks }

const margin = 1.2071

fn level(from: F64, to: F64) -> List<Point> { [point(from, 100.0), point(to, 100.0)] }

// Each finding's old cracks and verdict, and why it's listed for the microscope.
fn judged(loan: Loan) -> List<Text> {
  compared = compare(loan)
  findings = compared.findings.map(each => Text("{each.group.before} {each.verdict.label}"))
  findings + microscope.spots(loan, compared).map(spot => Text("{spot.reason} {spot.findings}"))
}

// How far a redrawing runs past the old crack's tip.
fn overshoot(edit rng: Rng) -> F64 {
  if rng.chance(0.3) { 0.0 } else { margin * rng.float() }
}

fn add_chain(edit rng: Rng, edit chains: List<List<Point>>, length: F64) {
  start = chains[chains.size - 1][1].x + if rng.chance(0.3) { 0.0 } else { 0.249 * rng.float() }
  chains.push(level(start, start + length))
}

// A crack that ended at x = 140 now runs on, maybe under a label or into the next one. The chains
// of its extension are often smaller than the tolerance, and often don't quite meet.
test "an extension is judged as if it were drawn as one chain with the old crack" (seed: u32) {
  var rng = random.new(seed)
  var chains: List<List<Point>> = [level(100.0, 140.0 + overshoot(edit rng))]
  var old_cracks: List<List<Point>> = [level(100.0, 140.0)]
  add_chain(edit rng, edit chains, 1.5)
  while rng.chance(0.8) {
    add_chain(edit rng, edit chains, 0.01 + rng.float() * if rng.chance(0.7) { 0.4 } else { 6.0 })
  }

  var last_growth = 600.0
  if rng.chance(0.5) {
    add_chain(edit rng, edit chains, 1.5)
    add_chain(edit rng, edit chains, 40.0)
    next = chains[chains.size - 1]
    old_cracks.push(level(next[0].x + overshoot(edit rng), next[1].x))
    last_growth = old_cracks[1][0].x - margin
  }

  whole = level(100.0, chains[chains.size - 1][1].x)
  var before = with_cracks(portrait([]), old_cracks)
  if rng.chance(0.3) {
    before.not_examined = [positions("144,90 300,90 300,110 144,110")]
  }

  rng.shuffle(edit chains)
  either_way = chains.map(it => if rng.chance(0.5) { it } else { it.reversed() })
  loan = Loan(before, with_cracks(portrait([]), either_way))
  expect judged(loan) == judged(Loan(before, with_cracks(portrait([]), [whole])))

  // What's left open between the chains isn't drawn, so it adds nothing.
  drawn = chains.sum(it => max(min(it[1].x, last_growth) - max(it[0].x, 140.0 + margin), 0.0))
  changes = compare(loan).findings[0].changes
  expect changes.kind.measure(changes.growth + changes.unknown).is_near(drawn, 0.001)
}

// Chains run between a few hubs, so that many of their ends are close, and some only just.
fn near_hub(edit rng: Rng) -> Point {
  hub = point(100.0 + 20.0 * F64(rng.below(3)), 100.0 + 20.0 * F64(rng.below(3)))
  hub + point(rng.float(), rng.float()) * if rng.chance(0.5) { 0.0 } else { 0.4 }
}

fn some_chains(edit rng: Rng) -> List<List<Point>> {
  List.filled_by(rng.below(7), _ => {
    bend = point(80.0 + 80.0 * rng.float(), 80.0 + 80.0 * rng.float())
    [near_hub(edit rng), bend, near_hub(edit rng)]
  })
}

fn ends(chain: [Point]) -> List<Point> { [chain[0], chain[chain.size - 1]] }

fn ends_near(chain: [Point], at: Point) -> Bool {
  ends(chain).any(end => distance(end, at) <= 0.25)
}

fn merge(edit groups: List<Group>, one: Size, other: Size) {
  both = groups.filter(group => group.after.has(one) or group.after.has(other))
  groups.retain(group => not both.has(group))
  groups.push(Group {
    before: both.flat_map(group => group.before).sorted(),
    after: both.flat_map(group => group.after).sorted(),
  })
}

test "the findings take in just the chains that carry on from them" (seed: u32) {
  var rng = random.new(seed)
  var old_cracks = some_chains(edit rng)
  chains = old_cracks + some_chains(edit rng)
  for edit crack in old_cracks {
    if rng.chance(0.2) { crack = crack.map(at => at + point(2.0, 2.0)) }
  }

  loan = Loan(with_cracks(portrait([]), old_cracks), with_cracks(portrait([]), chains))
  traces = Traces(loan)
  links = pairing.links(loan, traces)
  var groups = pairing.groups(old_cracks.size, chains.size, links)
  paired = Set.of(links.map(link => link.after)).keys()
  unpaired = List.filled_by(chains.size, n => n).filter(n => not paired.has(n))
  displaced = groups.filter_map(group => {
    ([before], [after]) = (group.before, group.after) else return none
    if pairing.is_displaced(Link { before, after }, loan, traces) { after } else { none }
  })

  var taken_in = Set<Size>()
  for _ in unpaired {
    for chain in unpaired {
      for end in ends(chains[chain]) {
        near = paired.filter(other => ends_near(chains[other], end))
        from = if near.size == 1 { near.filter(other => not displaced.has(other)) } else { [] }
        for other in from + taken_in.keys().filter(other => ends_near(chains[other], end)) {
          merge(edit groups, chain, other)
          taken_in.add(chain)
        }
      }
    }
  }

  findings = compare(loan).findings
  expect findings.size == groups.size and findings.all(finding => groups.has(finding.group))
  for finding in findings.filter(finding => taken_in.has_any(Set.of(finding.group.after))) {
    expect finding.verdict is not :new | :joining | :partly_unknown
  }
}
