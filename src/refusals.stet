// The reasons that two valid maps can't be compared, and their wording.
import ./alignment { AlignmentError }

pub type LoanError =
  | no_canvas
  | no_tolerance
  | too_fine(F64)  // The requested tolerance is finer than this one, which a map states.
  | too_far
  | past_horizon
  | not_shared(Text)
  | unaligned(AlignmentError)

pub LoanError is Shown {
  fn text(self) -> Text {
    match self {
      :no_canvas => "the first map has to give the canvas"
      :no_tolerance => "neither map states a tolerance_mm, so give one with --tolerance"
      :too_fine(finest) =>
        "--tolerance can't be finer than the {finest.without_exponent()} mm that the maps state"
      :too_far => "a point is over 2 km from the canvas, so check the scale"
      :past_horizon => "a point of the second map is on or past the horizon of its perspective"
      :not_shared(name) => "can't leave out \"{name}\", which isn't a mark that both maps have"
      :unaligned(:too_few_marks(fit)) =>
        "the maps need at least {fit.least_marks} marks with the same names"
      :unaligned(:poorly_spread) =>
        "this fit can't allow for one wrong mark, so the maps need more marks, better spread"
      :unaligned(:marks_in_line) =>
        "the shared marks are in a line, so a map can't be told from its mirror image"
      :unaligned(:marks_disagree(aligned)) =>
        "the marks disagree by more than the tolerance: the worst, \"{aligned.worst_mark}\", is "
          + "{aligned.worst_misfit.to_fixed(2)} mm off"
    }
  }
}
