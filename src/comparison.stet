// Compares the two surveys, and returns a finding for each group of features.
import ./changes { Changes }
import ./loan { Loan }
import ./pairing { Group, Traces, accounts_for }
import ./verdicts { Evidence, Verdict }

pub data Finding { group: Group, changes: Changes, verdict: Verdict }

pub data Comparison { findings: List<Finding> }

pub fn compare(loan: Loan) -> Comparison {
  claim accounts_for(
    result.findings.map(finding => finding.group),
    loan.before.ids.size,
    loan.after.ids.size,
  )
  claim every finding in result.findings { is_supported(finding) }

  traces = Traces(loan)
  groups = pairing.groups(loan.before.ids.size, loan.after.ids.size, pairing.links(loan, traces))
  Comparison { findings: groups.map(group => judge(group, Changes(group, loan, traces))) }
}

// Whether the verdict agrees with the parts that were found.
pub spec fn is_supported(finding: Finding) -> Bool {
  changes = finding.changes
  finding.verdict.is_growth == not changes.growth.is_empty()
    and if finding.verdict is :new { changes.unknown.is_empty() }
    and if changes.growth.is_empty() and not changes.unknown.is_empty() {
      finding.verdict is :unknown
    }
}

fn judge(group: Group, take changes: Changes) -> Finding {
  evidence = Evidence {
    drawn_in: if group.before.is_empty() {
      :second_only
    } else if group.after.is_empty() {
      :first_only
    } else {
      :both
    },
    has_growth: not changes.growth.is_empty(),
    has_unknown: not changes.unknown.is_empty(),
    has_missing: not changes.missing.is_empty(),
    has_unchecked: not changes.unchecked.is_empty(),
  }

  Finding { group, changes, verdict: verdicts.verdict(evidence) }
}
