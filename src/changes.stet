// Collects the parts of a group that differ between the maps by more than the tolerance.
import ./loan { Kind, Loan }
import ./pairing { Group, Traces }
import ./shapes { Stroke }

pub data Changes {
  kind: Kind,
  growth: List<Stroke>,
  unknown: List<Stroke>,    // where the first survey didn't look
  missing: List<Stroke>,    // what the second survey didn't find
  unchecked: List<Stroke>,  // where the second survey didn't look
}

pub fn Changes.new(group: Group, loan: Loan, traces: Traces) -> Changes {
  Changes {
    kind: kind_of(group, loan),
    growth: group.after.flat_map(feature => traces.after[feature].changed),
    unknown: group.after.flat_map(feature => traces.after[feature].unknown),
    missing: group.before.flat_map(feature => traces.before[feature].changed),
    unchecked: group.before.flat_map(feature => traces.before[feature].unknown),
  }
}

fn kind_of(group: Group, loan: Loan) -> Kind {
  if group.after.first() is some(feature) { return loan.after.kind(feature) }
  loan.before.kind(group.before[0])
}
