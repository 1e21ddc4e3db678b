// Compares the two surveys, and returns a finding for each group of features.
import ./changes { Changes, invents_nothing, is_within_tolerance, misses_nothing, was_all_examined }
import ./extensions { Joint }
import ./joins
import ./loan { Loan }
import ./narrow_gaps
import ./neighbors { Neighbors }
import ./pairing { Group, Traces, accounts_for }
import ./patches { Patch, holds }
import ./specks
import ./verdicts { DrawnIn, Evidence, Verdict }

pub data Finding { group: Group, changes: Changes, verdict: Verdict }

// A patch of growth, and the findings whose old damage it joins, if it joins any.
pub data Growth { patch: Patch, joins: List<Size> }

pub type Comparison {
  pub readonly findings: List<Finding>,
  pub readonly growth: List<Growth>,
  pub readonly specks: Set<Size>,  // the second map's features that are too small to judge
}
  // All of the findings' growth is in the patches.
  claim every index, finding in @findings {
    every stroke in finding.changes.growth {
      any each in @growth { holds(each.patch, stroke, index) }
    }
  }

pub fn compare(loan: Loan) -> Comparison {
  claim accounts_for(
    result.findings.map(finding => finding.group),
    loan.before.ids.size,
    loan.after.ids.size,
  )
  claim every finding in result.findings {
    is_supported(finding.verdict, finding.group, finding.changes)
  }

  // Nothing within the margin or unexamined is growth, and nothing else is left out.
  claim every finding in result.findings {
    invents_nothing(finding.changes, finding.group, result.specks, loan)
  }

  claim every finding in result.findings {
    misses_nothing(finding.changes, finding.group, result.specks, loan)
  }

  // Nothing is called new unless the first survey looked at all of it, whatever else is near it.
  claim every finding in result.findings {
    if finding.verdict is :new | :joining { was_all_examined(finding.group, loan) }
  }

  // Small growth never vanishes into "unchanged", nor a crack into a loss that's only beside it.
  claim every finding in result.findings {
    if finding.verdict is :unchanged or finding.changes.is_empty() {
      is_within_tolerance(finding.group, loan)
    }
  }

  traces = Traces(loan)
  links = pairing.links(loan, traces)
  as_paired = pairing.groups(loan.before.ids.size, loan.after.ids.size, links)
  joints = extensions.find(as_paired, loan, traces)
  groups = pairing.groups(loan.before.ids.size, loan.after.ids.size, links, joints)
  too_small = specks.find(loan.after.damage, joints, loan.tolerance)
  neighbors = Neighbors(loan.before, loan.tolerance)
  gaps = narrow_gaps.find_closed(groups, loan, traces, neighbors)
  var all = List<Changes>()
  for at, group in groups {
    invariant all.size == at
    invariant every done, changes in all { invents_nothing(changes, groups[done], too_small, loan) }
    invariant every done, changes in all { misses_nothing(changes, groups[done], too_small, loan) }
    invariant every done, changes in all {
      if changes.is_empty() { is_within_tolerance(groups[done], loan) }
    }

    invariant every done, changes in all {
      if groups[done].before.is_empty() and changes.unknown.is_empty() {
        was_all_examined(groups[done], loan)
      }
    }

    all.push(Changes(group, too_small, loan, traces, gaps))
  }

  growth = find_growth(groups, all, joints, loan, neighbors)
  joining =
    Set.of(growth.flat_map(each => if each.joins.is_empty() { [] } else { each.patch.findings }))
  findings = List.filled_by(groups.size, at => {
    Finding {
      group: groups[at],
      changes: all[at],
      verdict: judge(groups[at], all[at], joining.has(at)),
    }
  })

  Comparison { findings, growth, specks: too_small }
}

// Whether the verdict agrees with the parts that were found.
spec fn is_supported(verdict: Verdict, group: Group, changes: Changes) -> Bool {
  has_growth = not changes.growth.is_empty()
  has_unknown = not changes.unknown.is_empty()
  is_new = has_growth and not has_unknown and group.before.is_empty()
  verdict.is_growth == has_growth
    and (verdict is :new | :joining) == is_new
    and (verdict is :unknown) == (has_unknown and not has_growth)
    and if changes.is_empty() {
      verdict is :unchanged | :inside_loss
    } else {
      verdict is not :unchanged
    }
}

fn find_growth(
  groups: [Group],
  all: [Changes],
  joints: [Joint],
  loan: Loan,
  neighbors: Neighbors,
) -> List<Growth> {
  claim every index, found in all {
    every stroke in found.growth {
      any each in result { holds(each.patch, stroke, index) }
    }
  }

  var finding_of = Map<Size, Size>()
  for index, group in groups {
    for feature in group.before { finding_of[feature] = index }
  }

  open = joins.open_joints(joints)
  patches.gather(all, loan.tolerance, each => each.growth).map(patch => {
    features = joins.joined_by(patch, open, loan, neighbors)
    Growth {
      patch,
      joins: features.map(
        feature => finding_of.get(feature) else panic("every feature is in a group")
      ),
    }
  })
}

fn judge(group: Group, changes: Changes, is_joining: Bool) -> Verdict {
  claim is_supported(result, group, changes)

  evidence = Evidence {
    drawn_in: drawn_in(group),
    has_growth: not changes.growth.is_empty(),
    is_joining,
    has_unknown: not changes.unknown.is_empty(),
    has_narrow_gap: not changes.narrow_gaps.is_empty(),
    is_displaced: not changes.displaced.is_empty(),
    has_speck: not changes.specks.is_empty(),
    has_missing: not changes.missing.is_empty(),
    has_unchecked: not changes.unchecked.is_empty(),
    is_doubtful: not changes.doubtful.is_empty(),
  }

  verdicts.verdict(evidence)
}

fn drawn_in(group: Group) -> DrawnIn {
  if group.before.is_empty() { return :second_only }
  if group.after.is_empty() { :first_only } else { :both }
}
