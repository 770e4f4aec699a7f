import ./answers { Place, Recorded }

fn known_places() -> Answers {
  var known = Answers()
  known["1 main st"] = Recorded { answer: :found(Place { latitude: 51.5, longitude: -0.0000001 }) }
  known["nowhere"] = Recorded { answer: :no_match }
  known["junk"] = Recorded { answer: :rejected }
  known
}

// The output's lines, for an input whose address is in one column.
fn output_for(input: Str) -> List<Text> {
  parse(input, ',', ["address"]).render(known_places()).lines().map(line => "{line}")
}

test "each row gets its coordinates or a reason" {
  input = "id, Address\n1,\"1, Main Street\"\n2,Nowhere\n3,junk\n4,?\n5,2 Elm St\n6,1 MAIN ST"
  expect output_for(input) == [
    "id, Address,latitude,longitude,reason",
    "1,\"1, Main Street\",51.5000000,-0.0000001,",
    "2,Nowhere,,,no_match",
    "3,junk,,,rejected",
    "4,?,,,empty_address",
    "5,2 Elm St,,,pending",
    "6,1 MAIN ST,51.5000000,-0.0000001,",
  ]
}

test "blank, short and long rows keep their places and their cells" {
  expect output_for("address,id\n\nnowhere\n1 Main St,Springfield,7\n") == [
    "address,id,latitude,longitude,reason",
    ",,,,empty_address",
    "nowhere,,,,no_match",
    "1 Main St,Springfield,,,extra_cells,7",
  ]
}

test "the new columns share the lowest suffix that leaves all three names free" {
  (header, added) = each(
    ("address,Reason", "latitude_2,longitude_2,reason_2"),
    ("address,LATITUDE,Reason_2,longitude_4", "latitude_3,longitude_3,reason_3"),
    ("address,reason_2", "latitude,longitude,reason"),
  )
  expect output_for(header) == ["{header},{added}"]
}

type AddedColumn = latitude | longitude | reason
type Spelling = plain | capitals | padded
type SuffixNumber = Int where 1 <= it <= 5  // 1 stands for no suffix.

fn AddedColumn.heading(self, number: Int, spelling: Spelling = :plain) -> Text {
  name = if number == 1 { "{@name}" } else { "{@name}_{number}" }
  match spelling {
    :plain => name
    :capitals => name.upper_ascii()
    :padded => " {name}\u{a0}"
  }
}

test "whichever names are taken, the header only gains the first three that are all free" (
  taken: List<(AddedColumn, SuffixNumber, Spelling)>,
) {
  var header = "address"
  for (column, number, spelling) in taken { header.add(",{column.heading(number, spelling)}") }

  var free = 1
  while taken.any(((_, number, _)) => number == free) { free += 1 }
  added = AddedColumn.all.map(column => column.heading(free))
  expect csv.rows(output_for(header)[0], ',') == csv.rows("{header},{added.join(",")}", ',')
}

// ## Details

fn detailed_output(input: Str, known: Answers = known_places()) -> Text {
  parse(input, ',', ["address"], Choices { details: true }).render(known)
}

test "only a located row has details, and extra cells follow all six" {
  expect detailed_output("address\n1 Main St\nNowhere\njunk\n?\n2 Elm St\n1 Main St,x\n").lines()
    == [
      "address,latitude,longitude,reason,precision,matched,fallback",
      "1 Main St,51.5000000,-0.0000001,,unknown,,0",
      "Nowhere,,,no_match,,,",
      "junk,,,rejected,,,",
      "?,,,empty_address,,,",
      "2 Elm St,,,pending,,,",
      "1 Main St,,,extra_cells,,,,x",
    ]
}

test "with details, all six columns share a suffix" {
  header = "address,Matched,reason_2"
  expect detailed_output(header)
    == "{header},latitude_3,longitude_3,reason_3,precision_3,matched_3,fallback_3\r\n"
  expect output_for(header) == ["{header},latitude,longitude,reason"]
}

fn matched_cell(name: Str) -> Text {
  var known = Answers()
  known["a"] = Recorded { answer: :found(Place { latitude: 1, longitude: 2, name }) }
  csv.rows(detailed_output("address\na\n", known), ',')[1][5]
}

test "a name that a spreadsheet would run gets an apostrophe, and no other does" (rest: Text) {
  for start in ["=", "+", "-", "@", "\t", "\r"] {
    expect matched_cell(start + rest) == "'{start}{rest}"
  }

  for start in ["a", "1", "'", "\"", " ", "\n", "é"] {
    expect matched_cell(start + rest) == start + rest
  }
}

test "a place keeps its coordinates only if it's at least as exact as is asked" {
  (at_least, lowest) = each((Level.building, 28), (:street, 26), (:locality, 13), (:region, 0))
  rank = answers.Rank.of(each(-1..=30))
  var known = Answers()
  known["a"] = Recorded { answer: :found(Place { latitude: 1, longitude: 2, rank }) }

  output = parse("address\na\n", ',', ["address"], Choices { at_least }).render(known)
  is_exact = rank is some(number) and number >= lowest
  expect output.lines()[1]
    .starts_with(if is_exact { "a,1.0000000,2.0000000,," } else { "a,,,too_coarse," })
}

// ## Reading

test "an address can be in several columns" {
  sheet = parse("City;Street\r\nLeeds;1 Main Street\r\nYork\r\n", ';', ["street", "city"])
  expect sheet.rows.map(row => row.query) == [:addresses(["1 main st leeds"]), :addresses(["york"])]
}

test "a fallback is joined from its own columns, and keeps its number" {
  input = "address,road,number\n,Main Street,1\n"
  sheet = parse(input, ',', ["address"], Choices { fallbacks: [["address"], ["Number", "road"]] })
  expect sheet.rows.map(row => row.query) == [:addresses(["", "", "1 main st"])]
  expect sheet.render(known_places()).lines()[1]
    == ",Main Street,1,51.5000000,-0.0000001,,unknown,,2"
}

test "a row whose main address and fallback have no words is skipped as empty" {
  sheet = parse("address,zip\n,?\n", ',', ["address"], Choices { fallbacks: [["zip"]] })
  expect sheet.render(Map()).lines()[1] == ",?,,,empty_address,,,"
  expect sheet.search().chains.is_empty()
}

test "a fallback's column has to be in the header just once" {
  choices = Choices { fallbacks: [["address", "zip"]] }
  expect parse("address\n", ',', ["address"], choices) fails Problem.no_such_fallback("zip")
  expect parse("address,zip,ZIP\n", ',', ["address"], choices) fails Problem.repeated_column("zip")
}

test "letters in different columns aren't joined" {
  sheet = parse("unit,city\nApt. B.,N. Miami\n", ',', ["unit", "city"])
  expect sheet.rows.map(row => row.query) == [:addresses(["apt b n miami"])]
}

test "the separator and the byte-order mark are kept" {
  expect parse("\u{feff}\"address\";id\n", ';', ["address"]).render(Map())
    == "\u{feff}address;id;latitude;longitude;reason\r\n"
}

test "a file that can't be understood is refused" {
  expect output_for("") fails Problem.no_header
  expect output_for("street\n") fails Problem.no_such_column("address")
  expect output_for("address,ADDRESS\n") fails Problem.repeated_column("address")
  expect output_for("address\nok\n\"open\n") fails csv.ParseError { line: 3, kind: :unclosed_quote }
}

test "any cells come out as they went in, in order" (rows: List<(Text, Text)>) {
  var input = "note,address\n"
  for (note, place) in rows {
    input.add("\"{note.replace("\"", "\"\"")}\",\"{place.replace("\"", "\"\"")}\"\n")
  }

  output = csv.rows(parse(input, ',', ["address"]).render(known_places()), ',')
  expect output[1..].map(cells => (copy cells[0], copy cells[1])) == rows
}

// ## Placeholders

// Each has a space wherever spacing makes no difference.
table Filler   | typed: Str    | is_placeholder: Bool {
  null         | "NULL"        | true
  n_a          | "N / A"       | true
  hash_n_a     | "# N / A"     | true
  ref          | "# REF !"     | true
  value        | "# VALUE !"   | true
  name_error   | "# NAME ?"    | true
  div          | "# DIV / 0 !" | true
  num          | "# NUM !"     | true
  hash_null    | "# NULL !"    | true
  na           | "NA"          | false
  nothing      | "None"        | false
  no_slash     | "N - A"       | false
  no_ending    | "# REF"       | false
  wrong_ending | "# NAME !"    | false
  dotted       | "N. U. L. L." | false
  two_words    | "NU\tLL"      | false
  part         | "1 , NULL"    | false
  twice        | "N / A , N/A" | false
}

table Spacing | text: Str {
  tight       | ""
  space       | " "
  several     | " \t\r\n"
  no_break    | "\u{a0}"
  wide        | "\u{3000}"
}

// Each bit of `lower_case` is for one character.
data Cell { filler: Filler, spacing: Spacing, lower_case: u16 }

fn Cell.text(self) -> Text {
  chars = " {@filler.typed} ".char_list()
  recased = List.filled_by(chars.size, i => {
    "{if ((@lower_case >> i) & 1) == 1 { chars[i].lower_ascii() } else { chars[i] }}"
  })

  recased.join("").replace(" ", @spacing.text)
}

// The main address is in the first two columns, and the fallback is in the third.
fn sheet_of(cells: [Text]) -> Sheet {
  row = cells.map(cell => "\"{cell}\"").join(",")
  parse("a,b,c\n{row}\n", ',', ["a", "b"], Choices { fallbacks: [["c"]] })
}

test "a cell is left out exactly when it's a placeholder, in any column, case or spacing" (
  cells: [Cell; 3],
) {
  typed = cells.map(cell => cell.text())
  kept = cells.map(cell => if cell.filler.is_placeholder { "" } else { cell.text() })
  normals: List<Text> = [address.normalize("{kept[0]}, {kept[1]}"), address.normalize(kept[2])]
  query: Query = if normals == ["", ""] { :skipped(:empty_address) } else { :addresses(normals) }
  expect sheet_of(typed).rows == [Row { cells: typed, query }]
}

// ## Coordinates

// The row's reason, if each address that's looked up has no match.
fn Sheet.reason(self) -> Text {
  sent = @search().chains.flat_map(chain => copy chain)
  known = Answers.of(sent, normal => (normal, Recorded { answer: :no_match }))
  csv.rows(@render(known), ',')[1][5]
}

// `shape` has 9 for a digit, a for a letter and a comma for any symbol but a full stop.
table Piece | typed: Str | shape: Str {
  decimal   | "4.7"      | "9.9"
  spaced    | "4 . 7"    | "9.9"
  arabic    | "٤ .٧"     | "9.9"
  fraction  | ".5"       | ".9"
  digit     | "0"        | "9"
  stop      | "."        | "."
  gap       | " "        | ""
  unseen    | "\u{200e}" | ""
  minus     | "-"        | ","
  degrees   | "°"        | ","
  ampersand | "&"        | ","
  latin     | "N"        | "a"
  han       | "東"       | "a"
}

// Returns the address's cell, and whether it's taken for coordinates.
fn cell_of(pieces: [Piece], spacing: Spacing) -> (Text, Bool) {
  shape = pieces.map(piece => piece.shape).join("")
  stops = List.filled_by(shape.size, i => shape[i..].starts_with("9.9")).count(is_stop => is_stop)
  typed = pieces.map(piece => piece.typed).join("").replace(" ", spacing.text)
  (typed, stops >= 2 and not shape.contains("a"))
}

test "an address is skipped exactly when it's taken for coordinates, whichever of a row's it is" (
  main: [Piece; 4],
  fallback: [Piece; 3],
  spacing: Spacing,
) {
  cells = [cell_of(main, spacing), cell_of(fallback, spacing)]
  sheet = sheet_of([cells[0].0, each("", "#N/A"), cells[1].0])

  normals =
    cells.map(((typed, is_skipped)) => if is_skipped { "" } else { address.normalize(typed) })
  if normals.any(normal => not normal.is_empty()) {
    expect sheet.search().chains == [normals] and sheet.reason() == "no_match"
  } else {
    expect sheet.search().reached(Map()).is_empty()
    expect sheet.reason()
      == if cells.any(cell => cell.1) { "not_an_address" } else { "empty_address" }
  }
}

test "no pair of decimal degrees is looked up, in one column or two" (
  latitude: answers.Latitude,
  longitude: answers.Longitude,
) {
  between = each(",", ", ", " ", ";", "/", "° & ")
  for cells in [
    ["{latitude}", "{longitude}", ""],
    ["", "NULL", "({latitude}{between}{longitude})"],
  ] {
    expect sheet_of(cells).reason() == "not_an_address"
  }
}
