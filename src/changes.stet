// Collects the parts of a group that differ between the maps by more than the margin, or that may.
import ./fates {
  Fate, hold_all_of, is_piece_of, lies_in_losses, lies_within_tolerance, was_examined,
}
import ./kinds { Kind }
import ./loan { Loan }
import ./pairing { Group, Traces, are_traces_of }
import ./shapes { Stroke }
import ./tracing { beyond_tolerance, is_in_losses, strokes_of }

pub data Changes {
  kind: Kind,
  growth: List<Stroke> = [],
  unknown: List<Stroke> = [],    // where the first survey didn't look
  missing: List<Stroke> = [],    // what the second survey didn't find
  unchecked: List<Stroke> = [],  // where the second survey didn't look

  // These differ too, but the drawing may be to blame, so they aren't growth.
  displaced: List<Stroke> = [],
  specks: List<Stroke> = [],
  narrow_gaps: List<Stroke> = [],  // where old damage may have joined
  doubtful: List<Stroke> = [],     // what's beyond the tolerance, if nothing else was found
}

pub fn Changes.is_empty(self) -> Bool { self == Changes { kind: @kind } }

// Whether all of the second map's drawing of a group is within the tolerance of old damage. If it
// has none, all of the first map's has to be within the tolerance of the second map's losses.
pub spec fn is_within_tolerance(group: Group, loan: Loan) -> Bool {
  if group.after.is_empty() {
    every feature in group.before { lies_in_losses(feature, loan) }
  } else {
    every feature in group.after { lies_within_tolerance(feature, loan) }
  }
}

// Whether the first survey looked at all of the second map's drawing of a group.
pub spec fn was_all_examined(group: Group, loan: Loan) -> Bool {
  every feature in group.after { was_examined(feature, loan) }
}

// Whether all that's called growth or unknown is on the right side of where the first survey
// looked, and is beyond the margin of old damage, unless it's unknown and the group has none.
pub spec fn invents_nothing(found: Changes, group: Group, specks: Set<Size>, loan: Loan) -> Bool {
  has_no_more(found.growth, :growth, group.after, specks, loan)
    and has_no_more(found.unknown, unknown_part(group), group.after, specks, loan)
}

// Whether all of the group that's beyond the margin of old damage is growth, unknown or a speck.
// Only a lone pair that's displaced is let off.
pub spec fn misses_nothing(found: Changes, group: Group, specks: Set<Size>, loan: Loan) -> Bool {
  has_no_less(found.unknown, unknown_part(group), group.after, specks, loan)
    and if found.displaced.is_empty() {
      has_no_less(found.growth, :growth, group.after, specks, loan)
        and has_no_less(found.specks, :specks, group.after, specks, loan)
    } else {
      group.before.size == 1 and group.after.size == 1
    }
}

// The parts of the second map's damage that old damage doesn't account for.
table Part   | fate: Fate {
  growth     | :changed
  specks     | :changed
  unknown    | :unknown
  unexamined | :unexamined
}

// A feature that isn't paired is none of the old damage, so being near some doesn't make it known.
fn unknown_part(group: Group) -> Part {
  if group.before.is_empty() { :unexamined } else { :unknown }
}

fn Part.can_be_on(self, feature: Size, specks: Set<Size>) -> Bool {
  match self {
    :growth => not specks.has(feature)
    :specks => specks.has(feature)
    :unknown | :unexamined => true
  }
}

spec fn has_no_more(
  pieces: [Stroke],
  part: Part,
  features: [Size],
  specks: Set<Size>,
  loan: Loan,
) -> Bool {
  every piece in pieces {
    any feature in features { is_from(piece, part, feature, specks, loan) }
  }
}

spec fn is_from(piece: Stroke, part: Part, feature: Size, specks: Set<Size>, loan: Loan) -> Bool {
  opaque
  part.can_be_on(feature, specks) and is_piece_of(piece, part.fate, feature, loan)
}

spec fn has_no_less(
  pieces: [Stroke],
  part: Part,
  features: [Size],
  specks: Set<Size>,
  loan: Loan,
) -> Bool {
  every feature in features {
    if part.can_be_on(feature, specks) { hold_all_of(pieces, part.fate, feature, loan) }
  }
}

fn collect(
  part: Part,
  features: [Size],
  specks: Set<Size>,
  loan: Loan,
  traces: Traces,
) -> List<Stroke> {
  proved require are_traces_of(traces, loan)
  claim has_no_more(result, part, features, specks, loan)
    and has_no_less(result, part, features, specks, loan)

  var pieces = List<Stroke>()
  for feature in features {
    if not part.can_be_on(feature, specks) { continue }
    traced = traces.after[feature]
    more = match part.fate {
      :changed => traced.changed
      :unknown => traced.unknown
      :unexamined => traced.unexamined
    }

    pieces.extend(more)
  }

  pieces
}

// `gaps` has the narrow gaps that have closed beside each feature of the first map.
pub fn Changes.new(
  group: Group,
  specks: Set<Size>,
  loan: Loan,
  traces: Traces,
  gaps: [List<Stroke>],
) -> Changes {
  proved require are_traces_of(traces, loan)
  claim invents_nothing(result, group, specks, loan)
  claim misses_nothing(result, group, specks, loan)
  claim if result.is_empty() { is_within_tolerance(group, loan) }
  claim if group.before.is_empty() and result.unknown.is_empty() { was_all_examined(group, loan) }

  var found = Changes {
    kind: kind_of(group, loan),
    unknown: collect(unknown_part(group), group.after, specks, loan, traces),
    unchecked: group.before.flat_map(feature => {
      traced = traces.before[feature]
      if group.after.is_empty() { traced.unexamined } else { traced.unknown }
    }),
    narrow_gaps: group.before.flat_map(feature => gaps[feature]),
  }

  if group.is_displaced(loan, traces) {
    after = group.after[0]
    found.displaced = loan.after.shape(after).strokes(loan.tolerance, after)
    return found
  }

  found.missing = group.before.flat_map(feature => traces.before[feature].changed)
  found.growth = collect(:growth, group.after, specks, loan, traces)
  found.specks = collect(:specks, group.after, specks, loan, traces)
  if not found.is_empty() { return found }

  // All of it is within the margin of something, but only the tolerance settles it.
  if group.after.is_empty() {
    found.missing = group.before.flat_map(feature => {
      if is_in_losses(loan, feature) { [] } else { strokes_of(loan, loan.before, feature) }
    })
  } else {
    found.doubtful = group.after.flat_map(feature => beyond_tolerance(loan, feature))
  }

  found
}

fn kind_of(group: Group, loan: Loan) -> Kind {
  if group.after.first() is some(feature) { return loan.after.kind(feature) }
  loan.before.kind(group.before[0])
}
