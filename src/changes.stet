// Collects the parts of a group that differ between the maps by more than the margin, or that may.
import ./loan { Kind, Loan }
import ./pairing { Group, Link, Traces }
import ./shapes { Stroke }
import ./tracing { beyond_tolerance }

pub data Changes {
  kind: Kind,
  growth: List<Stroke> = [],
  unknown: List<Stroke> = [],    // where the first survey didn't look
  missing: List<Stroke> = [],    // what the second survey didn't find
  unchecked: List<Stroke> = [],  // where the second survey didn't look

  // These differ too, but the drawing may be to blame, so they aren't growth.
  displaced: List<Stroke> = [],
  specks: List<Stroke> = [],
  narrow_gaps: List<Stroke> = [],  // where old damage may have joined
  doubtful: List<Stroke> = [],     // what's beyond the tolerance, if nothing else was found
}

pub fn Changes.is_empty(self) -> Bool { self == Changes { kind: @kind } }

// Whether none of the second map's drawing of a group is found to be beyond the tolerance.
pub spec fn is_within_tolerance(group: Group, loan: Loan) -> Bool {
  every feature in group.after { beyond_tolerance(loan, feature).is_empty() }
}

pub fn Changes.new(
  group: Group,
  loan: Loan,
  traces: Traces,
  take narrow_gaps: List<Stroke>,
) -> Changes {
  claim if result.is_empty() { is_within_tolerance(group, loan) }

  var found = Changes {
    kind: kind_of(group, loan),
    unknown: group.after.flat_map(feature => traces.after[feature].unknown),
    unchecked: group.before.flat_map(feature => traces.before[feature].unknown),
    narrow_gaps,
  }

  if group.before is [before]
      and group.after is [after]
      and pairing.is_displaced(Link { before, after }, loan, traces) {
    found.displaced = loan.after.shape(after).strokes(loan.tolerance)
    return found
  }

  found.missing = group.before.flat_map(feature => traces.before[feature].changed)
  for feature in group.after {
    is_speck = loan.after.shape(feature).is_smaller_than(loan.tolerance)
    edit part = if is_speck { found.specks } else { found.growth }
    part.extend(traces.after[feature].changed)
  }

  if found.is_empty() {
    found.doubtful = group.after.flat_map(feature => beyond_tolerance(loan, feature))
  }

  found
}

fn kind_of(group: Group, loan: Loan) -> Kind {
  if group.after.first() is some(feature) { return loan.after.kind(feature) }
  loan.before.kind(group.before[0])
}
