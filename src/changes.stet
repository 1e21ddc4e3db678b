// Collects the parts of a group that differ between the maps by more than the margin.
import ./joins { Neighbors }
import ./loan { Kind, Loan }
import ./pairing { Group, Link, Traces }
import ./shapes { Stroke }

pub data Changes {
  kind: Kind,
  growth: List<Stroke>,
  unknown: List<Stroke>,    // where the first survey didn't look
  missing: List<Stroke>,    // what the second survey didn't find
  unchecked: List<Stroke>,  // where the second survey didn't look

  // These differ too, but the drawing may be to blame, so they aren't growth.
  displaced: List<Stroke>,
  specks: List<Stroke>,
  narrow_gaps: List<Stroke>,  // where old damage may have joined
}

pub fn Changes.new(group: Group, loan: Loan, traces: Traces, neighbors: Neighbors) -> Changes {
  var found = Changes {
    kind: kind_of(group, loan),
    growth: [],
    unknown: group.after.flat_map(feature => traces.after[feature].unknown),
    missing: [],
    unchecked: group.before.flat_map(feature => traces.before[feature].unknown),
    displaced: [],
    specks: [],
    narrow_gaps: joins.narrow_gaps(group, loan, neighbors),
  }

  if group.before is [before]
      and group.after is [after]
      and pairing.is_displaced(Link { before, after }, loan, traces) {
    found.displaced = loan.after.shape(after).strokes(loan.tolerance)
    return found
  }

  found.missing = group.before.flat_map(feature => traces.before[feature].changed)
  for feature in group.after {
    is_speck = loan.after.shape(feature).is_smaller_than(loan.tolerance)
    edit part = if is_speck { found.specks } else { found.growth }
    part.extend(traces.after[feature].changed)
  }

  found
}

fn kind_of(group: Group, loan: Loan) -> Kind {
  if group.after.first() is some(feature) { return loan.after.kind(feature) }
  loan.before.kind(group.before[0])
}
