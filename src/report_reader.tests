// Reads a report back into the model's terms, so that the two can be compared.
import ./fixtures { file_and_line, is_citation }
import ./model { Findings, Problem }
import ./outcome { Verdict }

pub fn split_by_rule(output: Str) -> List<Text> {
  var reports = List<Text>()
  for line in output.lines() {
    if Verdict.all.any(verdict => line.starts_with(verdict.label)) { reports.push("") }
    reports[reports.size - 1] += "{line}\n"
  }

  reports
}

// Reads back what the report says about one rule.
pub fn read_findings(report: Str, rules: Str) -> Findings {
  rows = report.lines()
  var found = Findings { checks: number_after(rows[0], "(") }
  for index, row in rows {
    if not row.starts_with("  rules:") {
      if citation_in(row) is some(citation) {
        _ = found.failures[found.failures.size - 1].citations.add(citation)
      }

      continue
    }

    line = number_after(row, "rules:")
    if row.contains(": note: ") {
      found.notes.get_or_insert(line, 0) += times_noted(row)
      continue
    }

    start = number_after(row, "rules:{line}:") - 1
    part = rules.lines()[line - 1][start..start + rows[index + 2].count("^")]
    found.failures.push(model.Failure {
      line,
      part,
      problem: problem_in(row),
      citations: Set(),
      advises_optional: row.contains("write \"optional\""),
    })
  }

  found
}

fn number_after(row: Str, marker: Str) -> Int {
  rest = row.cut_text(marker).1 else panic("the row has the marker")
  rest[..rest.bytes.skip(0, ascii_set("0123456789"))].to_int() else panic("a number follows it")
}

fn times_noted(row: Str) -> Int {
  if row.contains(", and in ") { return 1 + number_after(row, ", and in ") }
  if row.ends_with(" times") { number_after(row, ", ") } else { 1 }
}

fn problem_in(row: Str) -> Problem {
  if row.ends_with("this is false") { return :is_false }
  if row.ends_with("checked nothing") { return :checked_nothing }
  if row.contains("matches nothing") or row.contains("leaves nothing") {
    :found_nothing
  } else {
    :no_answer
  }
}

fn citation_in(row: Str) -> Text? {
  if row.ends_with("has no configuration") { return row.cut_last(':').1?.trim() }
  if not is_citation(row) { return row.cut_text(", in ").1 }
  remark = if row.cut_text("  (").1 is some(rest) { " ({rest}" } else { "" }
  file_and_line(row) + remark
}
