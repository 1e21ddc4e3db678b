// Solves linear equations as nearly as they can be, when there are more of them than unknowns.

// A projective mapping has this many.
pub const max_unknowns = 8

// A number for each unknown.
pub type Terms = [F64; max_unknowns]

pub data Equation { terms: Terms, value: F64 }

// The equations, reduced to one for each unknown, which has no terms for the unknowns before it.
// An unknown that they leave open has no terms at all.
pub type System { reduced: List<Equation> }

// An unknown is left open if earlier ones account for all but this fraction of its terms.
const negligible = 1e-10

// Only uses the first `unknowns` terms of each equation. This is the modified Gram-Schmidt method.
pub fn System.new(take equations: List<Equation>, unknowns: Size) -> System {
  require unknowns <= max_unknowns

  lengths = List.filled_by(unknowns, at => column_length(equations, at))
  var reduced = List.filled(unknowns, Equation { terms: [0.0; max_unknowns], value: 0.0 })
  for at, edit row in reduced {
    length = column_length(equations, at)
    if length <= negligible * lengths[at] { continue }
    for equation in equations { row.add(equation, equation.terms[at] / length) }
    for edit equation in equations { equation.add(row, -equation.terms[at] / length) }
  }

  System { reduced }
}

fn column_length(equations: [Equation], at: Size) -> F64 {
  equations.sum(equation => equation.terms[at] * equation.terms[at]).sqrt()
}

fn Equation.add(edit self, other: Equation, times: F64) {
  for at in 0..max_unknowns { @terms[at] += other.terms[at] * times }
  @value += other.value * times
}

// Whether just one solution is the best.
pub fn System.is_settled(self) -> Bool { @reduced.all(row => row.terms != [0.0; max_unknowns]) }

// Returns how much less the solution's sum of squared errors is than with every unknown at 0.
pub fn System.improvement(self) -> F64 { @reduced.sum(row => row.value * row.value) }

// Returns the unknowns with the least sum of squared errors. One that's left open is 0.
pub fn System.solution(self) -> Terms {
  var found = [0.0; max_unknowns]
  for at, row in reverse @reduced {
    if row.terms[at] != 0.0 {
      found[at] = (row.value - dot(row.terms, found)) / row.terms[at]
    }
  }

  found
}

// Returns how a sum of these terms follows the solution, for each of the independent ways that the
// values can move it. In each way, the squares of the values' changes add up to 1.
pub fn System.response(self, terms: Terms) -> Terms {
  var found = [0.0; max_unknowns], rest = Equation { terms, value: 0.0 }
  for at, row in @reduced {
    found[at] = rest.terms[at] / row.terms[at]
    rest.add(row, -found[at])
  }

  found
}

pub fn dot(a: Terms, b: Terms) -> F64 {
  var sum = 0.0
  for at in 0..max_unknowns { sum += a[at] * b[at] }
  sum
}
