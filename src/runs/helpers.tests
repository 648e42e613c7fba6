// The tests in this folder run the real main on a simulated machine, with a file for each subject.

// The lines below a title, up to the next blank one.
pub fn section(report: Str, title: Str) -> List<Text> {
  (_, some(rest)) = report.cut_text("\n{title}") else return []
  rest.cut_text("\n\n").0.lines()[1..].map(line => "{line}")
}

// The name and the weight in each row of a table, such as ("A1", "1,200.000").
pub fn weights(report: Str, title: Str) -> List<(Text, Text)> {
  lines = section(report, title)
  if lines.is_empty() { return [] }
  lines[1..].map(row => {
    cells = row.split_text("  ").filter(cell => not cell.is_empty())
    [name, _entries, _length, weight, _worked_out, _spoiled] = cells else panic("not a row")
    ("{name}", "{weight.trim()}")
  })
}
