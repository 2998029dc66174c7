// The files that the page hands out.
import csv
import ./findings
import ./rules/crate { Crate }
import ./rules/cutting
import ./words

// The findings follow the cuts, since a flagged face has no pads in the list and the workshop has
// to know. The notes come last, for someone who has the file and not the page.
pub fn cutting_csv(of: Crate) -> Text {
  var sheet = csv.Writer.for_people(',')
  sheet.write_row([
    "Layer", "Material", "For", "Quantity", "Length mm", "Width mm", "Thickness mm", "Note",
  ])
  for cut in cutting.list(of.parts) {
    piece = cut.piece
    sheet.write_row([
      piece.layer.label,
      piece.stock.label(),
      words.faces(cut.faces),
      "{cut.faces.size}",
      "{piece.length}",
      "{piece.width}",
      "{piece.thickness}",
      if piece.needs_join() { "Needs a join" } else { "" },
    ])
  }

  for finding in findings.about(of) {
    sheet.write_row(remark("Warning", "{finding.headline} {finding.detail}"))
  }

  sheet.write_row(remark("Note", of.object.title()))
  if of.object.keeps_upright { sheet.write_row(remark("Note", "Keep upright")) }
  if words.how_packed(of.object.turn) is some(how) { sheet.write_row(remark("Note", how)) }
  sheet.write_row(remark("Note", words.basis(of)))

  // Excel needs this mark to read the file as UTF-8.
  "\u{feff}{sheet.take_text()}"
}

fn remark(mark: Str, text: Str) -> List<Text> { [mark, "", "", "", "", "", "", text] }
