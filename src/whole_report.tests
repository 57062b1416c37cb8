// Compares a site's report with the owner's, word for word.
import ./drawing
import ./plan
import ./report
import ./site
import ./svg_reader

// Also expects each of the report's sentences to be in the drawing.
pub fn expect_whole_report(text: Str, expected: Str) {
  solved = plan.solve(site.parse(text))
  expect report.write(solved) == "{expected}\n"
  drawn = svg_reader.marks(drawing.draw(solved)).map(mark => mark.words)
  for line in expected.lines() { expect not line.ends_with(".") or drawn.has(line) }
}
