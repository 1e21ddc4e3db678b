// Follows one feature over the other survey's map, and finds the parts that the other map lacks.
import ./fates {
  Backdrop, are_just, hold_all_of, is_held, is_near, is_piece_of, lies_in_losses,
  lies_within_tolerance,
}
import ./kinds { Kind, Kinds }
import ./loan { Loan }
import ./margins
import ./shapes { Contact, Stroke }
import ./spans { Span, depth }
import ./surveys { Survey }

pub data Trace {
  size: F64 = 0.0,                   // a crack's length, or a loss's area
  changed: List<Stroke> = [],        // The other survey looked here, and drew nothing.
  unknown: List<Stroke> = [],        // The other survey didn't look here, and drew nothing near.
  unexamined: List<Stroke> = [],     // It didn't look here, whatever it drew.
  shared: F64 = 0.0,                 // how much is near the other map's features of this kind
  overlaps: Map<Size, F64> = Map(),  // how much is near each of them
}

// Whether this is the right trace of a feature of the second map.
pub spec fn is_trace_of(traced: Trace, feature: Size, loan: Loan) -> Bool {
  hold_all_of(traced.changed, :changed, feature, loan)
    and hold_all_of(traced.unknown, :unknown, feature, loan)
    and hold_all_of(traced.unexamined, :unexamined, feature, loan)
    and every piece in traced.changed { is_piece_of(piece, :changed, feature, loan) }
    and every piece in traced.unknown { is_piece_of(piece, :unknown, feature, loan) }
    and every piece in traced.unexamined { is_piece_of(piece, :unexamined, feature, loan) }
}

// Traces a feature of the second map. What has changed is growth, and that includes paint that has
// flaked along an old crack, or a crack in the filling of an old loss.
pub fn trace_after(loan: Loan, feature: Size) -> Trace {
  claim is_trace_of(result, feature, loan)

  follow(loan, loan.after, feature, loan.before, Kinds { own: loan.after.kind(feature) })
}

// Traces a feature of the first map. What has changed wasn't found again. A crack that went with
// the paint around it isn't missed.
pub fn trace_before(loan: Loan, feature: Size) -> Trace {
  kinds = Kinds { own: loan.before.kind(feature), with_losses: true }
  follow(loan, loan.before, feature, loan.after, kinds)
}

// Returns the parts of a feature of the second map that are further than the tolerance from all old
// damage of its kind, whether or not they're within the margin.
pub fn beyond_tolerance(loan: Loan, feature: Size) -> List<Stroke> {
  claim if result.is_empty() { lies_within_tolerance(feature, loan) }

  kinds = Kinds { own: loan.after.kind(feature) }
  parts_beyond(strokes_of(loan, loan.after, feature), loan, loan.before, kinds)
}

// Whether all of a feature of the first map is within the tolerance of the second map's losses.
pub fn is_in_losses(loan: Loan, feature: Size) -> Bool {
  claim if result { lies_in_losses(feature, loan) }

  strokes = strokes_of(loan, loan.before, feature)
  parts_beyond(strokes, loan, loan.after, Kinds { own: :loss }).is_empty()
}

// Returns what's further than the tolerance from all of the other map's damage of these kinds.
fn parts_beyond(strokes: [Stroke], loan: Loan, other: Survey, kinds: Kinds) -> List<Stroke> {
  spec over = Backdrop { loan, survey: other, kinds }
  claim every stroke in strokes {
    every tick in 0..spans.ticks_per_line {
      not result.is_empty() or is_near(stroke.line, tick, loan.tolerance, over)
    }
  }

  var beyond = List<Stroke>()
  for stroke in strokes {
    near = near_kinds(other.damage.contacts(stroke.line, loan.tolerance), other, kinds)
    beyond += spans.gaps(near).map(span => stroke.part(span))
  }

  beyond
}

const rows_per_tolerance = 4.0

pub fn row_spacing(loan: Loan) -> F64 { loan.tolerance / rows_per_tolerance }

pub fn strokes_of(loan: Loan, own: Survey, feature: Size) -> List<Stroke> {
  own.shape(feature).strokes(row_spacing(loan), feature)
}

// A part of the feature is accounted for if it's near the other's damage of one of these kinds.
fn follow(loan: Loan, own: Survey, feature: Size, other: Survey, kinds: Kinds) -> Trace {
  spec over = Backdrop { loan, survey: other, kinds }
  claim are_just(result.changed, :changed, strokes_of(loan, own, feature), over)
  claim are_just(result.unknown, :unknown, strokes_of(loan, own, feature), over)
  claim are_just(result.unexamined, :unexamined, strokes_of(loan, own, feature), over)

  var traced = Trace {}
  strokes = strokes_of(loan, own, feature)
  for at, stroke in strokes {
    // What has changed on the strokes so far has been found exactly.
    invariant are_just(traced.changed, :changed, strokes[..at], over)

    // So has what's unknown.
    invariant are_just(traced.unknown, :unknown, strokes[..at], over)

    // And so has what wasn't examined, whatever is near it.
    invariant are_just(traced.unexamined, :unexamined, strokes[..at], over)

    contacts = margins.contacts(loan, other, stroke.line)
    traced.measure(own.kind(feature), stroke, contacts, other)
    unexamined = margins.unexamined(loan, other.coverage, stroke.line)
    parts = divide(near_kinds(contacts, other, kinds), unexamined)
    proof fates.one_more_stroke(traced.changed, :changed, strokes, at, parts.changed, over)
    proof fates.one_more_stroke(traced.unknown, :unknown, strokes, at, parts.unknown, over)
    proof fates.one_more_stroke(traced.unexamined, :unexamined, strokes, at, parts.unexamined, over)
    traced.changed += parts.changed.map(span => stroke.part(span))
    traced.unknown += parts.unknown.map(span => stroke.part(span))
    traced.unexamined += parts.unexamined.map(span => stroke.part(span))
  }

  traced
}

// Returns the parts of a line that are near damage of these kinds. They may overlap.
fn near_kinds(contacts: [Contact], other: Survey, kinds: Kinds) -> List<Span> {
  claim every tick: Int {
    (depth(result, tick) > 0) == is_held(tick, contacts, other, kinds)
  }

  var near = List<Span>()
  for contact in contacts {
    if kinds.has(other.kind(contact.index)) { near.extend(contact.spans) }
  }

  near
}

// Adds a stroke to the sizes that pairing goes by.
fn Trace.measure(edit self, kind: Kind, stroke: Stroke, contacts: [Contact], other: Survey) {
  size = kind.add_up([stroke])
  for contact in contacts {
    if other.kind(contact.index) != kind { continue }
    @overlaps.get_or_insert(contact.index, 0.0) += size * share(contact.spans)
  }

  @size += size
  @shared += size * share(near_kinds(contacts, other, Kinds { own: kind }))
}

// Returns the fraction of a line that the spans hold, however they overlap.
fn share(held: [Span]) -> F64 { 1.0 - spans.gaps(held).sum(gap => gap.high() - gap.low()) }

data Division { changed: List<Span>, unknown: List<Span>, unexamined: List<Span> }

// Sorts out a line, given its parts that are within the margin of the other map's damage, and
// its parts that the other survey didn't examine.
fn divide(near: [Span], unexamined: [Span]) -> Division {
  // Nothing within the margin has changed, and nor has anything that wasn't examined.
  claim every tick in 0..spans.ticks_per_line {
    if depth(near, tick) > 0 or depth(unexamined, tick) > 0 { depth(result.changed, tick) == 0 }
  }

  // The rest is never dropped or counted twice: it's either changed or unknown.
  claim every tick in 0..spans.ticks_per_line {
    depth(result.changed, tick) + depth(result.unknown, tick) == Int(depth(near, tick) == 0)
  }

  // Nothing that was examined is passed off as unknown.
  claim every tick in 0..spans.ticks_per_line {
    if depth(unexamined, tick) == 0 { depth(result.unknown, tick) == 0 }
  }

  claim every tick in 0..spans.ticks_per_line {
    depth(result.unexamined, tick) == Int(depth(unexamined, tick) > 0)
  }

  apart = spans.gaps(near)
  Division {
    changed: spans.without(apart, unexamined),
    unknown: spans.inside(apart, unexamined),
    unexamined: spans.merged(unexamined),
  }
}
