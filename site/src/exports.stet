// The files that the page hands out.
import csv
import ./findings
import ./rules/crate { Crate }
import ./rules/cutting
import ./words

// The findings go at the end, since a flagged face has no pads in the list and the workshop has to
// know.
pub fn cutting_csv(of: Crate) -> Text {
  var sheet = csv.Writer.for_people(',')
  sheet.write_row([
    "Layer", "Material", "For", "Quantity", "Length mm", "Width mm", "Thickness mm", "Note",
  ])
  for cut in cutting.list(of.parts) {
    piece = cut.piece
    sheet.write_row([
      piece.layer.label,
      piece.stock.label(),
      words.faces(cut.faces),
      "{cut.faces.size}",
      "{piece.length}",
      "{piece.width}",
      "{piece.thickness}",
      if piece.needs_join() { "Needs a join" } else { "" },
    ])
  }

  for finding in findings.about(of) {
    sheet.write_row(["Warning", "", "", "", "", "", "", "{finding.headline} {finding.detail}"])
  }

  // Excel needs this mark to read the file as UTF-8.
  "\u{feff}{sheet.take_text()}"
}
