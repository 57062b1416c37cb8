// Compares a site's report with the owner's, word for word.
import ./drawing
import ./plan
import ./report
import ./site
import ./svg_reader

// Expects a report of these findings, and then of these assumptions, which are in
// assumptions.tests. The drawing has to have each of its sentences, and the assumptions in order.
pub fn expect_report(text: Str, findings: Str, assumptions: Str) {
  solved = plan.solve(site.parse(text))
  expect report.write(solved) == "{findings}\n\nAssumptions\n{assumptions}\n"

  drawn = svg_reader.marks(drawing.draw(solved)).map(mark => mark.words)
  for row in "{findings}\n{assumptions}".lines() { expect not row.ends_with(".") or drawn.has(row) }
  expect drawn.join("\n").contains("Assumptions\n{assumptions}")
}
