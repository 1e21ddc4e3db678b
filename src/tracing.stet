// Follows one feature over the other survey's map, and finds the parts that the other map lacks.
import ./loan { Kind, Loan, Survey }
import ./shapes { Stroke }
import ./spans { Span, depth }

pub data Trace {
  size: F64 = 0.0,                   // a crack's length, or a loss's area
  changed: List<Stroke> = [],        // The other survey looked here, and drew nothing.
  unknown: List<Stroke> = [],        // The other survey didn't look here.
  shared: F64 = 0.0,                 // how much is near the other map's features of this kind
  overlaps: Map<Size, F64> = Map(),  // how much is near each of them
}

// Traces a feature of the second map. What has changed is growth, and that includes paint that has
// flaked along an old crack, or a crack in the filling of an old loss.
pub fn trace_after(loan: Loan, feature: Size) -> Trace {
  follow(loan, loan.after, feature, loan.before, [loan.after.kind(feature)])
}

// Traces a feature of the first map. What has changed wasn't found again. A crack that went with
// the paint around it isn't missed.
pub fn trace_before(loan: Loan, feature: Size) -> Trace {
  follow(loan, loan.before, feature, loan.after, [loan.before.kind(feature), :loss])
}

// Returns the parts of a feature of the second map that are further than the tolerance from all old
// damage of its kind, whether or not they're within the margin.
pub fn beyond_tolerance(loan: Loan, feature: Size) -> List<Stroke> {
  strokes_of(loan, loan.after, feature).flat_map(stroke => {
    contacts = loan.before.contacts(stroke.line, loan.tolerance, loan.after.kind(feature))
    spans.gaps(contacts.flat_map(contact => contact.spans)).map(span => stroke.part(span))
  })
}

const rows_per_tolerance = 4.0

fn strokes_of(loan: Loan, own: Survey, feature: Size) -> List<Stroke> {
  own.shape(feature).strokes(loan.tolerance / rows_per_tolerance)
}

// A part of the feature is accounted for if it's near the other's damage of one of these kinds.
fn follow(loan: Loan, own: Survey, feature: Size, other: Survey, kinds: [Kind]) -> Trace {
  var traced = Trace {}
  for stroke in strokes_of(loan, own, feature) {
    size = own.kind(feature).measure([stroke])
    var near = List<Span>(), near_alike = List<Span>()
    for contact in other.damage.contacts(stroke.line, loan.margin) {
      kind = other.kind(contact.index)
      if kinds.has(kind) { near.extend(contact.spans) }
      if kind != own.kind(feature) { continue }
      near_alike.extend(contact.spans)
      traced.overlaps.get_or_insert(contact.index, 0.0) += size * share(contact.spans)
    }

    traced.size += size
    traced.shared += size * share(near_alike)
    parts = divide(near, loan.unexamined(other.coverage, stroke.line))
    for span in parts.changed { traced.changed.push(stroke.part(span)) }
    for span in parts.unknown { traced.unknown.push(stroke.part(span)) }
  }

  traced
}

// Returns the fraction of a line that the spans hold, however they overlap.
fn share(held: [Span]) -> F64 { 1.0 - spans.gaps(held).sum(gap => gap.high() - gap.low()) }

data Division { changed: List<Span>, unknown: List<Span> }

// Sorts out a line, given its parts that are within the margin of the other map's damage, and
// its parts that the other survey didn't examine.
fn divide(near: [Span], unexamined: [Span]) -> Division {
  // Nothing within the margin has changed, and nor has anything that wasn't examined.
  claim every tick in 0..spans.ticks_per_line {
    if depth(near, tick) > 0 or depth(unexamined, tick) > 0 { depth(result.changed, tick) == 0 }
  }

  // The rest is never dropped or counted twice: it's either changed or unknown.
  claim every tick in 0..spans.ticks_per_line {
    depth(result.changed, tick) + depth(result.unknown, tick) == Int(depth(near, tick) == 0)
  }

  // Nothing that was examined is passed off as unknown.
  claim every tick in 0..spans.ticks_per_line {
    if depth(unexamined, tick) == 0 { depth(result.unknown, tick) == 0 }
  }

  apart = spans.gaps(near)
  Division { changed: spans.without(apart, unexamined), unknown: spans.inside(apart, unexamined) }
}
