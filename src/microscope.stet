// Lists the places that only a closer look can confirm or settle.
import ./changes { Changes, is_within_tolerance }
import ./comparison { Comparison, Finding, Growth }
import ./geometry { Point }
import ./kinds { Kind }
import ./loan { Loan }
import ./patches { Patch }
import ./shapes { Stroke, touching }

// The most urgent comes first.
pub table Reason | question: Str {
  join           | "join: is it continuous?"
  growth         | "growth: are its edges fresh?"
  new            | "new: are its edges fresh?"
  doubtful       | "doubtful: growth, or the drawing?"
  narrow_gap     | "narrow gap: has it closed?"
  unknown        | "not examined before: old or fresh?"
  displaced      | "displaced: is it the same damage?"
  speck          | "too small to judge: is it damage?"
  missing        | "not found again: filled, or overlooked?"
  unchecked      | "not examined after: has it changed?"
}

pub data Spot { reason: Reason, at: Point, kind: Kind, size: F64, findings: List<Size> }

fn Spot.new(reason: Reason, patch: Patch, loan: Loan) -> Spot {
  size = patch.kind.measure(patch.strokes)

  // Under a looser fit, rounding mustn't settle a tie, or stretching the map would move the spot.
  slack = if loan.alignment.fit is :plain { 0.0 } else { touching }
  Spot { reason, at: patch.place(slack), kind: patch.kind, size, findings: patch.findings }
}

// Whether a spot names the finding, for this reason.
pub spec fn is_listed(finding: Int, reason: Reason, listed: [Spot]) -> Bool {
  any spot in listed {
    spot.reason == reason and any named in spot.findings { named == finding }
  }
}

pub fn spots(loan: Loan, compared: Comparison) -> List<Spot> {
  // Whatever differs in a finding has it listed, with the question that goes with that difference.
  claim every index, finding in compared.findings {
    if not finding.changes.growth.is_empty() {
      is_listed(index, :join, result)
        or is_listed(index, :growth, result)
        or is_listed(index, :new, result)
    }
  }

  claim every index, finding in compared.findings {
    found = finding.changes
    (found.doubtful.is_empty() or is_listed(index, :doubtful, result))
      and (found.narrow_gaps.is_empty() or is_listed(index, :narrow_gap, result))
      and (found.unknown.is_empty() or is_listed(index, :unknown, result))
      and (found.displaced.is_empty() or is_listed(index, :displaced, result))
      and (found.specks.is_empty() or is_listed(index, :speck, result))
      and (found.missing.is_empty() or is_listed(index, :missing, result))
      and (found.unchecked.is_empty() or is_listed(index, :unchecked, result))
  }

  all = compared.findings.map(finding => finding.changes)
  var found = compared.growth.map(growth => growth_spot(growth, compared.findings, loan))
  found += spots_for(:doubtful, all, loan, changes => changes.doubtful)
  found += spots_for(:narrow_gap, all, loan, changes => changes.narrow_gaps)
  found += spots_for(:unknown, all, loan, changes => changes.unknown)
  found += spots_for(:displaced, all, loan, changes => changes.displaced)
  found += spots_for(:speck, all, loan, changes => changes.specks)
  found += spots_for(:missing, all, loan, changes => changes.missing)
  found += spots_for(:unchecked, all, loan, changes => changes.unchecked)

  // Paint that's coming away can't wait as a crack can. Sizes are compared as they're printed.
  found.sorted_by(spot => (Int(spot.reason), spot.kind is :crack, -spot.size.round_to(1)))
}

// No finding goes unlisted unless it's unchanged or inside a loss, and none that reaches beyond the
// tolerance does. For an old crack that isn't redrawn, that's the tolerance of the losses.
pub proof fn nothing_goes_unlisted(loan: Loan) {
  claim if comparison.compare(loan) returns compared {
    if spots(loan, compared) returns listed {
      every index, finding in compared.findings {
        any spot in listed {
          any named in spot.findings { named == index }
        }
          or (finding.verdict is :unchanged | :inside_loss
            and is_within_tolerance(finding.group, loan))
      }
    }
  }
}

fn spots_for(
  reason: Reason,
  all: [Changes],
  loan: Loan,
  part: fn(Changes) -> List<Stroke>,
) -> List<Spot> {
  claim every index, found in all { part(found).is_empty() or is_listed(index, reason, result) }

  patches.gather(all, loan.tolerance, part).map(patch => Spot(reason, patch, loan))
}

fn growth_spot(growth: Growth, findings: [Finding], loan: Loan) -> Spot {
  claim result.reason is :join | :growth | :new
  claim every index in growth.patch.findings { result.findings.has(index) }

  patch = growth.patch
  if not growth.joins.is_empty() {
    involved = Set.of(patch.findings + growth.joins).keys().sorted()
    return Spot { ..Spot(:join, patch, loan), findings: involved }
  }

  Spot(
    if patch.findings.all(index => findings[index].verdict is :new) { :new } else { :growth },
    patch,
    loan,
  )
}
