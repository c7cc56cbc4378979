import ./samples { exposures_csv, field_json, small_field }
import /test/archive_text { archive_csv }

// Returns why the sample field is refused once `from` is replaced in it.
fn field_refusal(from: Str, to: Str) -> Text {
  _ = read_field(field_json.replace(from, to)) catch e { return e.reason }
  "accepted"
}

fn archive_refusal(text: Str) -> Text {
  _ = with_archive(small_field(), text) catch e { return e.reason }
  "accepted"
}

fn row_refusal(take row: Text) -> Text { archive_refusal(archive_csv([row])) }

test "the sample files hold the sample field" {
  expect with_archive(read_field(field_json), exposures_csv) == small_field()
}

test "columns may come in any order, among others" {
  text = "seeing,failed_detectors,rejected,seconds,filter,angle,dec,ra,id\r\n0.8,E; W,TRUE,9,i,-90.5,-60,0,x\r\n"
  read = with_archive(small_field(), text).archive[0]
  expect read.exposure.failed_detectors == ["E", "W"] and read.exposure.is_rejected
  expect read.angle == 269_500 and read.exposure.pose?.angle == some(269_500)
}

test "every spelling of yes and no is read as what it says" {
  for (word, is_rejected) in [
    ("Yes", true),
    ("true", true),
    ("1", true),
    ("NO", false),
    ("false", false),
    ("0", false),
  ] {
    archive = with_archive(small_field(), archive_csv(["a,0,-60,0,r,1,{word},"])).archive
    expect archive[0].exposure.is_rejected == is_rejected
  }
}

test "an archive may be empty" {
  expect with_archive(small_field(), each(archive_csv(), Text(archive_csv().trim_end()))).archive
    .is_empty()
}

test "its last row needs no line break" {
  expect with_archive(read_field(field_json), exposures_csv.trim_end()) == small_field()
}

test "an impossible camera is refused" {
  expect field_refusal("[-25, -5]", "[-25, 6]") == "detectors E and W overlap"
  expect field_refusal("[-25, -5]", "[-25, 5]") == "accepted"
  expect field_refusal(`"W"`, `"E"`) == "two detectors are named E"
  expect field_refusal(`"x": [25, 35]`, `"x": [25, 36]`)
    == "a dead area of detector E isn't inside it"
  expect field_refusal("[-25, -5]", "[-5, -25]").contains("must go from low to high")
  expect field_refusal("working", "works").contains("line 8: the name at column 50 isn't allowed")
}

test "a patch that's too near a pole or too wide is refused" {
  expect field_refusal("-60", "-80.1").contains("too near a pole")
  expect field_refusal(
    `11, "rows": 7, "cell_arcseconds": 10`,
    `121, "rows": 7, "cell_arcseconds": 300`,
  ).contains("10 degrees")
}

test "a row that would give a wrong depth is refused" {
  expect archive_refusal(archive_csv(["a,0,0,0,r,1,no,", "a,0,0,0,r,1,no,"]))
    == "exposure a is listed twice"
  expect row_refusal("a,0,0,0,r,1,,") == "exposure a: rejected must be yes or no"
  expect row_refusal("a,0,0,0,r,1,no,Q") == "exposure a: there's no detector named Q"
  expect row_refusal("a,0,0,0,r,{each("1.5", "-1", "86401")},no,").contains("whole number")
  expect row_refusal("a,0,{each("91", "NaN", "")},0,r,1,no,").contains("dec")
}

test "a misspelled column isn't taken for an empty one" {
  name = each("rejected", "failed_detectors")
  expect archive_refusal(exposures_csv.replace(name, "oops")).contains(name)
}

test "an empty file isn't taken for an empty archive" { expect archive_refusal("") != "accepted" }

test "detectors that the archive couldn't tell apart are refused" {
  expect field_refusal(`"W"`, `"E "`) == "two detectors are named E"
  expect field_refusal(`"N"`, `"E;W"`) == "detector E;W can't have a ; in its name"
}

// A name of the characters that a reader might drop or split at.
fn awkward_name(picks: [u8]) -> Text {
  parts = ["A", "B", "", " ", ";", "\t", "\n", ",", "\"", "\u{a0}"]
  picks.map(pick => Text(parts[pick % parts.size])).join("")
}

test "the archive names a detector or a filter just as field.json spells it" (picks: [[u8; 3]; 3]) {
  names = picks.map(each_name => awkward_name(each_name))
  text = field_json
    .replace(`"E"`, json.encode(names[0]))
    .replace(`"W"`, json.encode(names[1]))
    .replace(`["r"]`, "[{json.encode(names[2])}]")
  given = read_field(text) catch _ {
    expect names.any(name => name.is_blank())
      or names[..2].any(name => name.has(';'))
      or names[0].trim() == names[1].trim()
    return
  }

  for index in 0..2 {
    var out = csv.Writer.for_programs(',', line_ending: :lf)
    out.write_row(["a", "0", "-60", "0", names[2], "1", "no", names[index]])
    read = with_archive(copy given, archive_csv() + out.take_text()).archive[0].exposure
    expect read.failed_detectors == [given.camera.detectors[index].name]
    expect read.filter == given.filters[0]
  }
}

test "a line break after a filter's name doesn't make another filter" {
  read = with_archive(small_field(), archive_csv(["a,0,-60,0,\"r\n\",1,no,"]))
  expect read.archive[0].exposure.filter == "r" and read.filters == ["r", "g"]
}
