// The tests in this folder run the real main on a simulated machine, with a file for each subject.

// The lines below a title, up to the next blank one.
pub fn section(report: Str, title: Str) -> List<Text> {
  (_, some(rest)) = report.cut_text("\n{title}") else return []
  rest.cut_text("\n\n").0.lines()[1..].map(line => "{line}")
}
