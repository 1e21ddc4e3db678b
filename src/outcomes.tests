// Ways for the tests to read what the program makes of a loan: its verdicts, and its report.
import ./comparison { compare }
import ./kinds { Kind }
import ./loan { Loan }
import ./map_file { MapFile }
import ./report
import ./sketch { loan_of, portrait }

pub fn verdicts_of(loan: Loan) -> Text {
  compare(loan).findings.map(finding => finding.verdict.label).join(", ")
}

// On a canvas that's 300 mm square, the tolerance is 1 mm and the margin is 2.414 mm.
pub fn verdicts_on_square(before: [Str], after: [Str]) -> Text {
  verdicts_of(loan_of(before, after))
}

// On one of 600 x 800 mm, they're 0.5 mm and 1.207 mm.
pub fn verdicts_on_portrait(before: [Str], after: [Str]) -> Text {
  verdicts_of(Loan(portrait(before), portrait(after)))
}

pub fn report_of(loan: Loan) -> Text { report.write(loan, compare(loan)) }

// Returns the abridged report of two maps, from its tolerance on.
pub fn reported(before: MapFile, after: MapFile) -> Text {
  abridged(report_of(Loan(before, after)), "Tolerance:")
}

// Returns a report from one of its lines on, without blank lines or regions with no amounts.
pub fn abridged(text: Str, first: Str) -> Text {
  lines = text.lines()
  start = lines.find_where(line => line.starts_with(first)) else panic("it has that line")
  lines[start..]
    .filter(line => not line.is_empty() and not line.replace(" ", "").ends_with("----"))
    .join("\n")
}

pub fn section_of(printed: Str, title: Str) -> Text {
  (_, some(rest)) = printed.cut_text("{title}\n") else panic("the report has that section")
  rest.cut_text("\n\n").0.trim_end()
}

// Returns the cells of a section's table, without its headings.
pub fn rows_of(printed: Str, title: Str) -> List<List<Text>> {
  section = section_of(printed, title)
  section.lines()[1..].map(line => {
    line.split_text("  ").map(cell => Text(cell.trim())).filter(cell => not cell.is_empty())
  })
}

// Whether a cell gives this amount, rounded to a tenth.
pub fn shows(cell: Str, amount: F64, kind: Kind) -> Bool {
  if cell == "-" { return amount == 0.0 }
  number = cell.strip_suffix(if kind is :loss { " mm²" } else { " mm" }) else return false
  if number == "<0.1" { return amount < 0.1001 }
  number.to_float() is some(printed) and (printed - amount).abs() < 0.0501
}
