// Compares a site's report with the owner's, word for word.
import ./drawing
import ./plan
import ./report
import ./site
import ./svg_reader

// Expects a report of these findings, and then of these assumptions, which are in
// assumptions.tests. The drawing has to have each of its sentences, and the assumptions in order.
pub fn expect_report(text: Str, findings: Str, assumptions: Str) {
  solved = plan.solve(site.parse(text))
  expect report.write(solved) == "{findings}\n\nAssumptions\n{assumptions}\n"

  drawn = svg_reader.marks(drawing.draw(solved)).map(mark => mark.words)
  for text_line in "{findings}\n{assumptions}".lines() {
    expect not text_line.ends_with(".") or drawn.has(text_line)
  }

  expect drawn.join("\n").contains("Assumptions\n{assumptions}")
}
