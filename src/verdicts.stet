// What to call a group of features, given what was found out about it.

pub table Verdict | label: Str        | is_growth: Bool {
  joined          | "joined"          | true
  joining         | "new join"        | true
  grown           | "grown"           | true
  new             | "new"             | true
  partly_unknown  | "partly unknown"  | true
  unknown         | "unknown"         | false
  possibly_joined | "possibly joined" | false
  displaced       | "displaced"       | false
  below_tolerance | "below tolerance" | false
  not_found       | "not found"       | false
  partly_found    | "partly found"    | false
  inside_loss     | "inside a loss"   | false
  not_rechecked   | "not rechecked"   | false
  doubtful        | "doubtful"        | false
  unchanged       | "unchanged"       | false
}

pub type DrawnIn = both | first_only | second_only

pub data Evidence {
  drawn_in: DrawnIn,
  has_growth: Bool = false,
  is_joining: Bool = false,      // Its growth connects old damage that was apart.
  has_unknown: Bool = false,     // The first survey didn't look at some of it.
  has_narrow_gap: Bool = false,  // A gap that was too narrow to measure has closed.
  is_displaced: Bool = false,
  has_speck: Bool = false,      // Something has appeared that's smaller than the tolerance.
  has_missing: Bool = false,    // The second survey looked, and didn't find some of it.
  has_unchecked: Bool = false,  // The second survey didn't look at some of it.
  is_doubtful: Bool = false,    // Some of it is beyond the tolerance, though within the margin.
}

pub fn verdict(seen: Evidence) -> Verdict {
  // Growth is never invented, and never hidden behind another verdict.
  claim result.is_growth == seen.has_growth

  // Damage is only new if the first survey looked at all of it, and drew nothing.
  claim (result is :new | :joining)
    == (seen.has_growth and seen.drawn_in is :second_only and not seen.has_unknown)
  claim if seen.has_unknown and not seen.has_growth { result is :unknown }

  claim if result is :joined | :joining { seen.is_joining }

  // Nobody is reassured while there's anything to look at.
  claim (result is :unchanged)
    == (seen == Evidence { drawn_in: :both, is_joining: seen.is_joining })

  // A doubt only takes the place of "unchanged".
  claim (result is :doubtful)
    == (seen == Evidence { drawn_in: :both, is_joining: seen.is_joining, is_doubtful: true })

  if seen.has_growth {
    if seen.drawn_in is not :second_only {
      return if seen.is_joining { :joined } else { :grown }
    }

    // What runs out of an unexamined area may be old damage that has grown.
    if seen.has_unknown { return :partly_unknown }
    return if seen.is_joining { :joining } else { :new }
  }

  if seen.has_unknown { return :unknown }
  if seen.has_narrow_gap { return :possibly_joined }
  if seen.is_displaced { return :displaced }
  if seen.has_speck { return :below_tolerance }
  if seen.has_missing {
    return if seen.drawn_in is :both { :partly_found } else { :not_found }
  }

  if seen.has_unchecked { return :not_rechecked }
  match seen.drawn_in {
    :both => if seen.is_doubtful { :doubtful } else { :unchanged }
    :first_only => :inside_loss
    :second_only => panic("a feature that lies wholly on old damage is paired with it")
  }
}
