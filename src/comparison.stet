// Compares the two surveys, and returns a finding for each group of features.
import ./changes { Changes, is_within_tolerance }
import ./joins
import ./loan { Loan }
import ./narrow_gaps
import ./neighbors { Neighbors }
import ./pairing { Group, Traces, accounts_for }
import ./patches { Patch }
import ./verdicts { DrawnIn, Evidence, Verdict }

pub data Finding { group: Group, changes: Changes, verdict: Verdict }

// A patch of growth, and the findings whose old damage it joins, if it joins any.
pub data Growth { patch: Patch, joins: List<Size> }

pub data Comparison { findings: List<Finding>, growth: List<Growth> }

pub fn compare(loan: Loan) -> Comparison {
  claim accounts_for(
    result.findings.map(finding => finding.group),
    loan.before.ids.size,
    loan.after.ids.size,
  )
  claim every finding in result.findings { is_supported(finding) }

  // Small growth never vanishes into "unchanged".
  claim every finding in result.findings {
    if finding.verdict is :unchanged { is_within_tolerance(finding.group, loan) }
  }

  traces = Traces(loan)
  groups = pairing.groups(loan.before.ids.size, loan.after.ids.size, pairing.links(loan, traces))
  neighbors = Neighbors(loan.before, loan.tolerance)
  gaps = narrow_gaps.find_closed(groups, loan, traces, neighbors)
  all = List.filled_by(groups.size, at => {
    Changes(groups[at], loan, traces, groups[at].before.flat_map(feature => gaps[feature]))
  })

  growth = find_growth(groups, all, loan, neighbors)
  joining =
    Set.of(growth.flat_map(each => if each.joins.is_empty() { [] } else { each.patch.findings }))
  findings = List.filled_by(groups.size, at => judge(groups[at], all[at], joining.has(at)))
  Comparison { findings, growth }
}

// Whether the verdict agrees with the parts that were found.
spec fn is_supported(finding: Finding) -> Bool {
  has_growth = not finding.changes.growth.is_empty()
  has_unknown = not finding.changes.unknown.is_empty()
  is_new = has_growth and not has_unknown and finding.group.before.is_empty()
  finding.verdict.is_growth == has_growth
    and (finding.verdict is :new | :joining) == is_new
    and (finding.verdict is :unknown) == (has_unknown and not has_growth)
}

fn find_growth(groups: [Group], all: [Changes], loan: Loan, neighbors: Neighbors) -> List<Growth> {
  var finding_of = Map<Size, Size>()
  for index, group in groups {
    for feature in group.before { finding_of[feature] = index }
  }

  patches.gather(all, loan.tolerance, each => each.growth).map(patch => {
    features = joins.joined_by(patch, loan, neighbors)
    Growth {
      patch,
      joins: features.map(
        feature => finding_of.get(feature) else panic("every feature is in a group")
      ),
    }
  })
}

fn judge(group: Group, take changes: Changes, is_joining: Bool) -> Finding {
  claim result.group == group and is_supported(result)
  claim if result.verdict is :unchanged { (old changes).is_empty() }

  evidence = Evidence {
    drawn_in: drawn_in(group),
    has_growth: not changes.growth.is_empty(),
    is_joining,
    has_unknown: not changes.unknown.is_empty(),
    has_narrow_gap: not changes.narrow_gaps.is_empty(),
    is_displaced: not changes.displaced.is_empty(),
    has_speck: not changes.specks.is_empty(),
    has_missing: not changes.missing.is_empty(),
    has_unchecked: not changes.unchecked.is_empty(),
    is_doubtful: not changes.doubtful.is_empty(),
  }

  Finding { group, changes, verdict: verdicts.verdict(evidence) }
}

fn drawn_in(group: Group) -> DrawnIn {
  if group.before.is_empty() { return :second_only }
  if group.after.is_empty() { :first_only } else { :both }
}
