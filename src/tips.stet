// Finds the cracks' tips that stop just short of a line, on the first map.
import ./geometry { Point, distance }
import ./loan { Loan }
import ./segments { Segment }
import ./shapes { Shape, touching }
import ./surveys { Survey }

// A foot is where a line comes closest to the tip. Each is further from it than the tolerance, and
// at most two margins.
pub data Tip { at: Point, feet: List<Point> }

pub fn find(loan: Loan) -> List<Tip> {
  var found = List<Tip>()
  for shape in loan.before.damage.shapes {
    for at in shape.ends() + turns_of(shape) {
      if not is_tip(at, loan.before) { continue }
      widest = 2.0 * loan.margin
      feet = cracks_near(at, widest, loan.before)
        .flat_map(crack => feet_on(loan.before.shape(crack), at, widest))
        .filter(foot => distance(foot, at) > loan.tolerance)
      if not feet.is_empty() { found.push(Tip { at, feet }) }
    }
  }

  found
}

// A chain may run out to a tip and back again.
fn turns_of(shape: Shape) -> List<Point> {
  var turns = List<Point>()
  if shape.is_filled { return turns }
  for at in 1..shape.edges.size {
    (one, next) = (shape.edges[at - 1], shape.edges[at])
    if (one.to - one.from).dot(next.to - next.from) <= 0.0 { turns.push(one.to) }
  }

  turns
}

const same_way = 0.9  // the cosine of about 25 degrees

// Whether every crack leaves a point the same way, as they don't at a cut or a junction.
fn is_tip(at: Point, survey: Survey) -> Bool {
  var ways = List<Point>()
  for crack in cracks_near(at, touching, survey) {
    for index in survey.shape(crack).edges_near(at, touching) {
      Segment { from, to } = survey.shape(crack).edges[index]
      for end in [from, to] {
        if distance(end, at) > touching { ways.push((end - at) / distance(end, at)) }
      }
    }
  }

  ways.all(way => way.dot(ways[0]) >= same_way)
}

fn cracks_near(at: Point, reach: F64, survey: Survey) -> List<Size> {
  survey.contacts(Segment.at(at), reach, :crack).map(contact => contact.index)
}

// Returns the points of a chain that are nearer to the tip than those on either side of them.
fn feet_on(chain: Shape, tip: Point, reach: F64) -> List<Point> {
  chain.edges_near(tip, reach).filter_map(index => {
    foot = chain.edges[index].closest_to(tip)
    around = chain.edges[max(index - 1, 0)..min(index + 2, chain.edges.size)]
    leads_nearer = around.any(edge => {
      distance(foot, edge.closest_to(foot)) <= touching
        and distance(tip, edge.closest_to(tip)) < distance(tip, foot) - touching
    })

    if leads_nearer { none } else { foot }
  })
}
