// What the claims mean by growth and unknown damage. None of this runs. It takes on trust the
// geometry that it calls, which says what's near a line and where a survey didn't look.
import ./kinds { Kinds }
import ./loan { Loan }
import ./margins
import ./segments { Segment }
import ./shapes { Contact, Stroke }
import ./spans { Span, depth, ticks_per_line }
import ./surveys { Survey }
import ./tracing { strokes_of }

// What a point of one map's damage may be, going by the other map. On the second map, what has
// changed is growth.
pub type Fate = changed | unknown | unexamined

// The map that a feature is traced over, and the kinds of damage there that account for it.
pub spec data Backdrop { loan: Loan, survey: Survey, kinds: Kinds }

// A point beyond the margin of the other map's damage has changed if the other survey looked there,
// and is unknown if it didn't. An unexamined point may be within the margin or not.
spec fn has_fate(line: Segment, tick: Int, fate: Fate, over: Backdrop) -> Bool {
  is_apart = not is_within_margin(line, tick, over)
  was_seen = is_examined(line, tick, over.loan, over.survey)
  match fate {
    :changed => is_apart and was_seen
    :unknown => is_apart and not was_seen
    :unexamined => not was_seen
  }
}

spec fn is_within_margin(line: Segment, tick: Int, over: Backdrop) -> Bool {
  margins.contacts(over.loan, over.survey, line) returns _
    and is_held(tick, margins.contacts(over.loan, over.survey, line), over.survey, over.kinds)
}

spec fn is_examined(line: Segment, tick: Int, loan: Loan, survey: Survey) -> Bool {
  margins.unexamined(loan, survey.coverage, line) returns _
    and depth(margins.unexamined(loan, survey.coverage, line), tick) == 0
}

pub spec fn is_near(line: Segment, tick: Int, reach: F64, over: Backdrop) -> Bool {
  over.survey.damage.contacts(line, reach) returns _
    and is_held(tick, over.survey.damage.contacts(line, reach), over.survey, over.kinds)
}

// Whether a contact with damage of these kinds holds the tick.
pub spec fn is_held(tick: Int, contacts: [Contact], survey: Survey, kinds: Kinds) -> Bool {
  any contact in contacts {
    survey.kind(contact.index) returns _
      and kinds.has(survey.kind(contact.index))
      and depth(contact.spans, tick) > 0
  }
}

// Whether a piece is cut from a feature of the second map, and all of it has this fate.
pub spec fn is_piece_of(piece: Stroke, fate: Fate, feature: Size, loan: Loan) -> Bool {
  opaque
  if not is_traceable(feature, loan) { return false }
  over = Backdrop { loan, survey: loan.before, kinds: Kinds { own: loan.after.kind(feature) } }
  is_cut_from(piece, fate, strokes_of(loan, loan.after, feature), over)
}

// Whether the pieces hold all of a feature of the second map that has this fate.
pub spec fn hold_all_of(pieces: [Stroke], fate: Fate, feature: Size, loan: Loan) -> Bool {
  every stroke: Stroke {
    every tick: Int {
      if is_point_of(stroke, tick, fate, feature, loan) { holds(pieces, stroke, tick) }
    }
  }
}

// Whether a tick of a stroke is on a feature of the second map, and has this fate.
spec fn is_point_of(stroke: Stroke, tick: Int, fate: Fate, feature: Size, loan: Loan) -> Bool {
  opaque
  if not is_traceable(feature, loan) { return false }
  over = Backdrop { loan, survey: loan.before, kinds: Kinds { own: loan.after.kind(feature) } }
  0 <= tick < ticks_per_line
    and has_fate(stroke.line, tick, fate, over)
    and any each in strokes_of(loan, loan.after, feature) { identical(each, stroke) }
}

// Whether all of a feature of the second map is within the tolerance of old damage of its kind.
pub spec fn lies_within_tolerance(feature: Size, loan: Loan) -> Bool {
  opaque
  if not is_traceable(feature, loan) { return false }
  over = Backdrop { loan, survey: loan.before, kinds: Kinds { own: loan.after.kind(feature) } }
  every stroke in strokes_of(loan, loan.after, feature) {
    every tick in 0..ticks_per_line { is_near(stroke.line, tick, loan.tolerance, over) }
  }
}

// Whether all of a feature of the first map is within the tolerance of the second map's losses.
pub spec fn lies_in_losses(feature: Size, loan: Loan) -> Bool {
  opaque
  if not (strokes_of(loan, loan.before, feature) returns _) { return false }
  over = Backdrop { loan, survey: loan.after, kinds: Kinds { own: :loss } }
  every stroke in strokes_of(loan, loan.before, feature) {
    every tick in 0..ticks_per_line { is_near(stroke.line, tick, loan.tolerance, over) }
  }
}

// Whether the first survey looked at all of a feature of the second map.
pub spec fn was_examined(feature: Size, loan: Loan) -> Bool {
  opaque
  if not is_traceable(feature, loan) { return true }
  every stroke in strokes_of(loan, loan.after, feature) {
    every tick in 0..ticks_per_line { is_examined(stroke.line, tick, loan, loan.before) }
  }
}

// The program makes these calls itself, so they do return. Saying so, here and elsewhere, gives
// each term a value for any input, which lets a proof carry it from one list to another.
spec fn is_traceable(feature: Size, loan: Loan) -> Bool {
  strokes_of(loan, loan.after, feature) returns _ and loan.after.kind(feature) returns _
}

// Whether the pieces are the parts of the strokes that have this fate, no more and no less.
pub spec fn are_just(pieces: [Stroke], fate: Fate, strokes: [Stroke], over: Backdrop) -> Bool {
  opaque
  leave_nothing_out(pieces, fate, strokes, over)
    and every piece in pieces { is_cut_from(piece, fate, strokes, over) }
}

// Whether a piece is cut from one of the strokes, and all of it has this fate.
spec fn is_cut_from(piece: Stroke, fate: Fate, strokes: [Stroke], over: Backdrop) -> Bool {
  any stroke in strokes {
    any span: Span {
      identical(piece, stroke.part(span))
        and every tick in span.start..span.end { has_fate(stroke.line, tick, fate, over) }
    }
  }
}

// Whether every point of the strokes that has this fate is in one of the pieces.
spec fn leave_nothing_out(pieces: [Stroke], fate: Fate, strokes: [Stroke], over: Backdrop) -> Bool {
  every stroke in strokes {
    every tick in 0..ticks_per_line {
      if has_fate(stroke.line, tick, fate, over) { holds(pieces, stroke, tick) }
    }
  }
}

// Whether one of the pieces is cut from the stroke, around this tick.
pub spec fn holds(pieces: [Stroke], stroke: Stroke, tick: Int) -> Bool {
  any piece in pieces { is_around(piece, stroke, tick) }
}

spec fn is_around(piece: Stroke, stroke: Stroke, tick: Int) -> Bool {
  opaque
  any span: Span {
    span.start <= tick < span.end and identical(piece, stroke.part(span))
  }
}

// If the spans are just the next stroke's ticks with this fate, adding them keeps the pieces exact.
pub proof fn one_more_stroke(
  pieces: [Stroke],
  fate: Fate,
  strokes: [Stroke],
  at: Size,
  found: [Span],
  over: Backdrop,
) {
  require at < strokes.size and are_just(pieces, fate, strokes[..at], over)
  require every tick in 0..ticks_per_line {
    (depth(found, tick) > 0) == has_fate(strokes[at].line, tick, fate, over)
  }

  claim are_just(pieces + found.map(span => strokes[at].part(span)), fate, strokes[..at + 1], over)

  added = found.map(span => strokes[at].part(span))
  prove every piece in added { is_cut_from(piece, fate, strokes[..at + 1], over) }
  prove every tick in 0..ticks_per_line {
    if depth(found, tick) > 0 { holds(pieces + added, strokes[at], tick) }
  } by {
    if found.find_where(span => span.start <= tick < span.end) is some(index) {
      prove identical((pieces + added)[pieces.size + index], strokes[at].part(found[index]))
    }
  }

  prove leave_nothing_out(pieces + added, fate, strokes[..at], over)
  prove leave_nothing_out(pieces + added, fate, strokes[..at + 1], over)
}
