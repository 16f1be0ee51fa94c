// Lays out the rows of reports and refusals.
import unicode

// Lines up the columns, and makes the file's own words safe to print.
pub fn indented_table(rows: [List<Text>]) -> Text {
  indent: List<Text> = [""]  // An empty first column indents the rows.
  unicode.format_table(rows.map(cells => indent + cells), [])
}
