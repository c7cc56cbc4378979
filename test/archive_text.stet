// Spells an archive, for the scripts here and the tests in src/.

// The text of an exposures.csv with these rows under its header.
pub fn archive_csv(rows: [Text] = []) -> Text {
  var text = "id,ra,dec,angle,filter,seconds,rejected,failed_detectors\n"
  for row in rows { text += "{row}\n" }
  text
}
