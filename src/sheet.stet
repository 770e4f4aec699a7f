// Reads the user's CSV, and writes it back with three more columns, or six with details.
import csv
import unicode
import ./address
import ./answers { Answers, Level }
import ./chain { Chain, Match, Search }

const byte_order_mark = "\u{feff}"

// Why none of a row's addresses is looked up. The output has these names.
pub type Skip = empty_address | not_an_address | extra_cells

pub type Query = addresses(Chain) | skipped(Skip)
pub type Outcome = searched(chain.Outcome) | skipped(Skip)
pub data Row { cells: List<Text>, query: Query }

pub data Sheet {
  header: List<Text>,
  rows: List<Row>,
  separator: csv.Separator,
  has_byte_order_mark: Bool,  // Excel needs the mark to read UTF-8, so the output keeps it.
  columns: List<List<Size>>,  // where the parts of the main address are, and of each fallback
  choices: Choices,
}

// What the user can ask for beyond the coordinates of each row's main address.
// Each fallback is a list of column names.
pub data Choices {
  details: Bool = false,
  at_least: Level? = none,
  fallbacks: List<List<Text>> = [],
}

fn Choices.has_details(self) -> Bool {
  @details or @at_least is not none or not @fallbacks.is_empty()
}

pub type Problem = no_header | no_such_column(Text) | no_such_fallback(Text) | repeated_column(Text)

Problem is Shown {
  fn text(self) -> LogLine {
    match self {
      :no_header => "there's no header row"
      :no_such_column(name) => "there's no column named {name} (see --column and --separator)"
      :no_such_fallback(name) => "there's no column named {name} (see --fallback)"
      :repeated_column(name) => "more than one column is named {name}"
    }
  }
}

// ## Reading

// Each of a row's addresses is its cells in the named columns, in the order that they're named.
pub fn parse(
  text: Str,
  separator: csv.Separator,
  column_names: [Text],
  choices: Choices = Choices {},
) -> Sheet {
  // The header and the rows are the file's records, in order, with none left over.
  claim if succeeds { result.is_read_from(text) and result.separator == separator }
  claim if succeeds { result.choices == choices }

  // Each row's query comes from its own cells, in the columns that were named.
  claim if succeeds {
    result.columns.size == choices.fallbacks.size + 1
      and are_named(result.columns[0], column_names, result.header)
      and every i, names in choices.fallbacks {
        are_named(result.columns[i + 1], names, result.header)
      }
  }

  claim if succeeds {
    every row in result.rows {
      row.query == query_of(row.cells, result.header.size, result.columns)
    }
  }

  // A spreadsheet saves an empty row as a blank line, and skipping it would shift all later rows.
  body = text.trim_prefix(byte_order_mark)
  var reader = csv.reader_with_blank_lines(body, separator)
  if not reader.next() { fail Problem.no_header }
  header = reader.row

  var columns: List<List<Size>> = [find_columns(header, column_names)]
  for names in choices.fallbacks {
    found = find_columns(header, names) catch :no_such_column(name) {
      fail Problem.no_such_fallback(name)
    }

    columns.push(found)
  }

  var rows = List<Row>()
  while reader.next() {
    invariant reader.is_exact() and reader.separator_byte() == separator
    invariant reader.remaining() == csv.after_records(body, separator, true, rows.size + 1)
    invariant every i, row in rows { is_record_at(body, separator, i + 1, row.cells) }

    rows.push(Row { cells: reader.row, query: query_of(reader.row, header.size, columns) })
  }

  has_byte_order_mark = text.starts_with(byte_order_mark)
  Sheet { header, rows, separator, has_byte_order_mark, columns, choices }
}

pub spec fn Sheet.is_read_from(self, text: [u8]) -> Bool {
  body = csv.without_bom(text, true)
  @has_byte_order_mark == text.starts_with("\u{feff}")
    and is_record_at(body, @separator, 0, @header)
    and (every i, row in @rows { is_record_at(body, @separator, i + 1, row.cells) })
    and csv.after_records(body, @separator, true, @rows.size + 1) == ""
}

// Records are counted from 0, and a blank line is one of them.
spec fn is_record_at(text: [u8], separator: u8, index: Int, cells: [Text]) -> Bool {
  csv.is_next_row(cells, csv.after_records(text, separator, true, index), separator, true)
}

spec fn are_named(columns: [Size], names: [Text], header: [Text]) -> Bool {
  columns.size == names.size and every i, name in names {
    header.get(columns[i]) is some(heading) and unicode.name_key(heading) == unicode.name_key(name)
  }
}

fn find_columns(header: [Text], names: [Text]) -> List<Size> {
  claim if succeeds { are_named(result, names, header) }

  var columns = List<Size>()
  for name in names { columns.push(find_column(header, name)) }
  columns
}

fn find_column(header: [Text], name: Str) -> Size {
  // It's the only column with that name.
  claim if succeeds {
    result < header.size and every i, heading in header {
      (unicode.name_key(heading) == unicode.name_key(name)) == (i == result)
    }
  }

  keys = header.map(heading => unicode.name_key(heading))
  key = unicode.name_key(name)
  if keys.count(other => other == key) > 1 { fail Problem.repeated_column(name) }
  keys.find(key) else fail Problem.no_such_column(name)
}

// ## What a row looks up

// This is the one place that decides whether an address, or a whole row, is skipped.
fn query_of(cells: [Text], width: Size, columns: [List<Size>]) -> Query {
  spec has_coordinates = any parts in columns { address.is_coordinates(address_in(cells, parts)) }
  spec has_none_to_send = every parts in columns { is_sent_as("", address_in(cells, parts)) }

  claim (result is :skipped(:extra_cells)) == (cells.size > width)
  claim match result {
    :skipped(:extra_cells) => true
    :skipped(:not_an_address) => has_none_to_send and has_coordinates
    :skipped(:empty_address) => has_none_to_send and not has_coordinates
    :addresses(normals) => not has_none_to_send
      and normals.size == columns.size
      and every i, parts in columns { is_sent_as(normals[i], address_in(cells, parts)) }
  }

  // A separator that wasn't quoted has probably split a cell, so part of the address may be
  // elsewhere. Looking up the rest could give a place in the wrong town.
  if cells.size > width { return :skipped(:extra_cells) }

  var normals = List<Text>.filled(columns.size, ""), reason = Skip.empty_address
  for i, parts in columns {
    invariant every j in 0..i { is_sent_as(normals[j], address_in(cells, columns[j])) }
    invariant (reason is :not_an_address)
      == any j in 0..i { address.is_coordinates(address_in(cells, columns[j])) }

    typed = address_in(cells, parts)
    if address.is_coordinates(typed) {
      reason = :not_an_address
    } else {
      normals[i] = address.normalize(typed)
    }
  }

  if normals.all(normal => normal.is_empty()) { :skipped(reason) } else { :addresses(normals) }
}

// "" stands for an address that's skipped.
spec fn is_sent_as(normal: Str, typed: Str) -> Bool {
  if address.is_coordinates(typed) { normal == "" } else { normal == address.normalize(typed) }
}

// A short row may lack some of the columns, and a placeholder counts as a missing cell.
fn address_in(cells: [Text], columns: [Size]) -> Text {
  claim result == named_cells(cells, columns).join(", ")

  columns.filter(column => has_value(cells, column)).map(column => copy cells[column]).join(", ")
}

fn has_value(cells: [Text], column: Size) -> Bool {
  cells.get(column) is some(cell) and not address.is_placeholder(cell)
}

spec fn named_cells(cells: [Text], columns: [Size]) -> List<Text> {
  claim result == columns.filter(column => has_value(cells, column)).map(column => cells[column])

  column = columns.last() else return []
  named_cells(cells, columns[..columns.size - 1])
    + if cells.get(column) is some(cell) and not address.is_placeholder(cell) { [cell] } else { [] }
}

// It has each distinct chain once, in the order that they first appear.
pub fn Sheet.search(self) -> Search {
  claim result.at_least == @choices.at_least
  claim every row in @rows {
    if row.query is :addresses(addresses) { result.chains.has(addresses) }
  }

  claim every addresses in result.chains {
    any row in @rows { row.query == :addresses(addresses) }
  }

  var chains = Set<Chain>()
  for row in @rows {
    if row.query is :addresses(addresses) { chains.add(addresses) }
  }

  Search { chains: chains.keys(), at_least: @choices.at_least }
}

// ## Writing

const plain_headings: List<Text> = ["latitude", "longitude", "reason"]
const detail_headings: List<Text> = ["precision", "matched", "fallback"]

pub fn Sheet.usual_headings(self) -> List<Text> {
  if @choices.has_details() { plain_headings + detail_headings } else { plain_headings }
}

// If the input has any of the usual names, they all get the lowest suffix that leaves them free.
pub fn Sheet.new_headings(self) -> List<Text> {
  spec names_asked_for = [
    "latitude", "longitude", "reason", "precision", "matched", "fallback",
  ][..@choices.added_count()]

  claim result.size == @choices.added_count() and are_free(result, @header)
  claim if are_free(names_asked_for, @header) { result == names_asked_for }

  usual = @usual_headings()
  taken = Set.of(@header.map(heading => unicode.name_key(heading)))
  var names = usual, number = 1
  while names.any(name => taken.has(unicode.name_key(name))) {
    number += 1
    names = usual.map(name => "{name}_{number}")
  }

  names
}

spec fn are_free(names: [Text], header: [Text]) -> Bool {
  every name in names {
    every heading in header { unicode.name_key(heading) != unicode.name_key(name) }
  }
}

pub fn Row.outcome(self, at_least: Level?, known: Answers) -> Outcome {
  claim match @query {
    :addresses(addresses) =>
      result is :searched(outcome) and chain.is_outcome_of(outcome, addresses, at_least, known)
    :skipped(reason) => result is :skipped(given) and given == reason
  }

  match @query {
    :addresses(addresses) => :searched(chain.outcome_of(addresses, at_least, known))
    :skipped(reason) => :skipped(reason)
  }
}

fn outcome_cells(outcome: Outcome) -> List<Text> {
  match outcome {
    :searched(:located(Match { place, .. })) => ["{place.latitude}", "{place.longitude}", ""]
    :searched(:too_coarse(_)) => ["", "", "too_coarse"]
    :searched(:unlocated(reason)) => ["", "", "{reason.name}"]
    :skipped(reason) => ["", "", "{reason.name}"]
  }
}

fn detail_cells(outcome: Outcome) -> List<Text> {
  :searched(:located(found) | :too_coarse(found)) = outcome else return ["", "", ""]
  precision = found.place.precision()?.name else "unknown"
  ["{precision}", as_plain_text(found.place.name else ""), "{found.fallback}"]
}

const formula_starts = ascii_set("=+-@\t\r")

// A name comes from the service, so a spreadsheet mustn't run it as a formula.
fn as_plain_text(name: Str) -> Text {
  if name.get(0) is some(first) and formula_starts.has(first) { "'{name}" } else { name }
}

// The new cells go under their headings, so a short row is padded before them, and a long row's
// extra cells come after them.
fn Row.output_cells(self, width: Size, choices: Choices, known: Answers) -> List<Text> {
  kept = min(@cells.size, width)
  var cells = copy @cells[..kept]
  cells.grow_to(width, "")
  outcome = @outcome(choices.at_least, known)
  cells.append(outcome_cells(outcome))
  if choices.has_details() { cells.append(detail_cells(outcome)) }
  cells.extend(@cells[kept..])
  cells
}

fn Sheet.output_table(self, known: Answers) -> List<List<Text>> {
  // Every input row is in the output once, in its place, with its own cells and its own outcome.
  claim result.size == @rows.size + 1
  claim result[0] == @header + @new_headings()
  claim every i, row in @rows { @is_output_for(result[i + 1], row, known) }

  // No new column has the name of one of the input's.
  claim are_free(result[0][@header.size..], @header)

  var table: List<List<Text>> = [@header + @new_headings()]
  for row in @rows { table.push(row.output_cells(@header.size, @choices, known)) }
  table
}

spec fn Choices.added_count(self) -> Int {
  if @details or @at_least is not none or @fallbacks.size > 0 { 6 } else { 3 }
}

spec fn Sheet.is_output_for(self, output: [List<u8>], row: Row, known: Answers) -> Bool {
  width = @header.size
  added = @choices.added_count()
  outcome = row.outcome(@choices.at_least, known)
  output.size == max(row.cells.size, width) + added
    and (every i, cell in row.cells {
      output[if i < width { i } else { i + added }] == cell
    })
    and (every i in row.cells.size..width { output[i] == "" })
    and shows_outcome(output[width..width + 3], outcome)
    and (added == 3 or shows_details(output[width + 3..width + 6], outcome))
}

// The first three new cells have the coordinates of the row's place, or else the reason for none.
spec fn shows_outcome(added: [List<u8>], outcome: Outcome) -> Bool {
  match outcome {
    :searched(:located(found)) => added == ["{found.place.latitude}", "{found.place.longitude}", ""]
    :searched(:too_coarse(_)) => added == ["", "", "too_coarse"]
    :searched(:unlocated(:no_match)) => added == ["", "", "no_match"]
    :searched(:unlocated(:rejected)) => added == ["", "", "rejected"]
    :searched(:unlocated(:pending)) => added == ["", "", "pending"]
    :skipped(:empty_address) => added == ["", "", "empty_address"]
    :skipped(:not_an_address) => added == ["", "", "not_an_address"]
    :skipped(:extra_cells) => added == ["", "", "extra_cells"]
  }
}

// The next three have that place's precision, name and address, and are empty if there's none.
spec fn shows_details(added: [List<u8>], outcome: Outcome) -> Bool {
  :searched(:located(found) | :too_coarse(found)) = outcome else return added == ["", "", ""]
  precision = match found.place.rank {
    some(28..=30) => "building"
    some(26..=27) => "street"
    some(13..=25) => "locality"
    some(0..=12) => "region"
    else => "unknown"
  }

  name = found.place.name else ""
  guard = if name.get(0) is some('=' | '+' | '-' | '@' | '\t' | '\r') { "'" } else { "" }
  added == [precision, guard + name, "{found.fallback}"]
}

pub fn Sheet.render(self, known: Answers) -> Text {
  claim @is_written_as(result, known)

  // No line of the file is blank, or is anything but a row.
  claim csv.is_written_table(csv.without_bom(result, true), @output_table(known), @separator, false)

  // `for_people` would alter some of the user's cells, and the new ones can't be formulas.
  var writer = csv.Writer.for_programs(@separator)
  table = @output_table(known)
  for done, cells in table {
    // The rows so far have been written as CSV, with their cells unchanged.
    invariant csv.is_written_table(writer.pending_text(), table[..done], @separator, false)

    spec before = writer.pending_text()
    writer.write_row(cells)
    proof csv.written_table_grows(writer.pending_text(), before, table, done, writer)
  }

  proof csv.written_table_reads_back(writer.pending_text(), table, @separator, false)
  mark = if @has_byte_order_mark { byte_order_mark } else { "" }
  "{mark}{writer.take_text()}"
}

// What a reader of CSV finds in the output.
pub spec fn Sheet.is_written_as(self, text: [u8], known: Answers) -> Bool {
  table = csv.table_of(csv.without_bom(text, true), @separator)
  text.starts_with("\u{feff}") == @has_byte_order_mark
    and table.size == @rows.size + 1
    and table[0] == @header + @new_headings()
    and every i, row in @rows { @is_output_for(table[i + 1], row, known) }
}
