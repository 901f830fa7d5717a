// The lines that compare would print, for the tests that check the fast code against the general
// code.
import ../compare
import ../mesh { Mesh }
import ../report
import ../scan { Scan }
import ./comparing { Verdict }

pub fn report_lines(verdict: Verdict) -> List<Text> {
  var lines = List<Text>()
  report.list_comparison(verdict.first, verdict.second, verdict.found, line => lines.push(line))
  report.list_patches(verdict.found.changes, true, line => lines.push(line))
  lines
}

pub fn general_report(one: Mesh, other: Mesh) -> List<Text> {
  (first, second) = (Scan.new(one), Scan.new(other))
  found = compare.compare(first, second)
  report_lines(Verdict { first: first.outline(), second: second.outline(), found })
}
