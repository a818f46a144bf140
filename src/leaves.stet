// The pile of salvaged leaves, and the CSV file that lists it. Every size is in millimeters.
import csv
import unicode

// These ranges are far wider than any vehicle needs. They catch a size in the wrong unit.
pub type Length = Int where 100 <= it <= 5000, "must be a whole number of mm from 100 to 5000"
pub type Thickness = F64 where 1.0 <= it <= 50.0
pub type Width = F64 where 10.0 <= it <= 200.0, "must be from 10 to 200 mm"

pub type Side = left | right

pub fn Side.other(self) -> Side {
  match self {
    :left => :right
    :right => :left
  }
}

pub data Leaf {
  name: Text,
  length: Length,  // Measured along the curve.
  thickness: Thickness,
  width: Width,
  arch: F64,  // The depth of the unloaded curve, from the line between its ends to its middle.
  has_eyes: Bool = false,
  side: Side? = none,  // Where it is on the car now. A spare has none.
}

pub data BadList { line: Int, problem: Text }

table Column | is_required: Bool | expects: Str {
  name       | true              | "a name that no other leaf has"
  length     | true              | "a whole number of mm from 100 to 5000"
  thickness  | true              | "from 1 to 50 mm"
  arch       | true              | "a number of mm, at most a quarter of the length"
  width      | false             | "from 10 to 200 mm"
  eyes       | false             | "yes or no"
  side       | false             | "left, right or empty"
  note       | false             | "any text"
}

// Reads the list. A leaf that gives no width has `usual_width`.
pub fn parse(text: Str, usual_width: Width) -> List<Leaf> {
  read_rows(text, usual_width) catch csv.ParseError(e) {
    fail BadList { line: e.line, problem: "{e.kind.message()}" }
  }
}

fn read_rows(text: Str, usual_width: Width) -> List<Leaf> {
  // Only the header's line is asked, since a stray quote further down could mislead the guess.
  lines = text.trim_prefix("\u{feff}").lines()
  separator = csv.guess_separator(lines.first_where(line => not line.is_empty()) else "")
  check_quotes(lines, separator)

  var reader = csv.named_reader(text, separator)
  reader.rename_columns(name => name.trim().lower_ascii())
  check_header(reader.names, reader.line)

  var pile = List<Leaf>(), names = Set<Text>()
  while reader.next() {
    // A spreadsheet saves an empty row as a line of separators.
    if reader.row.all(text_of_cell => text_of_cell.is_blank()) { continue }
    leaf = read_leaf(reader, usual_width)
    if not names.add(name_key(leaf.name)) { fail bad_cell(reader, :name) }
    pile.push(leaf)
  }

  pile
}

// CSV lets a quoted cell run over many lines, which would swallow the leaves on them.
fn check_quotes(lines: [Str], separator: csv.Separator) {
  for index, line in lines {
    // An editor may show a lone CR as a line's end too.
    _ = csv.rows(line.cut('\r').0, separator) catch e {
      if e.kind is not :unclosed_quote { continue }  // The reader reports it.
      problem = "a quote isn't closed on this line, and a cell can't run over more than one. "
        + `A " typed for "ditto" may be the cause`
      fail BadList { line: index + 1, problem }
    }
  }
}

// Two names with the same key could be taken for one leaf's. It leaves out case, the width of a
// space, and whatever the sheet shows as nothing or as U+FFFD.
fn name_key(name: Str) -> Text {
  var visible = ""
  for c in name.chars {
    is_hidden = c.is_unsafe_to_print() or unicode.is_default_ignorable(c) or c == '\u{fffd}'
    if not is_hidden { visible.push_char(c) }
  }

  unicode.name_key(unicode.words(visible).join(" "))
}

// An unknown column is refused, since a misspelled `width` would change every answer unnoticed.
fn check_header(names: [Text], line: Int) {
  for column in Column.all {
    if column.is_required and not names.any(name => name == column.name) {
      fail BadList { line, problem: "the header has no \"{column.name}\" column" }
    }
  }

  if names.first_where(name => Column.from_name(name) is none) is some(unknown) {
    known = Column.all.map(column => column.name).join(", ")
    fail BadList { line, problem: "the column \"{unknown}\" isn't one of {known}" }
  }
}

fn read_leaf(row: csv.Reader, usual_width: Width) -> Leaf {
  name = cell(row, :name)
  if name_key(name).is_empty() { fail bad_cell(row, :name) }

  whole_mm = cell(row, :length).to_int() else fail bad_cell(row, :length)
  length = Length.of(whole_mm) else fail bad_cell(row, :length)
  thickness = Thickness.of(number(row, :thickness)) else fail bad_cell(row, :thickness)

  arch = number(row, :arch)
  if arch.abs() > F64(length) / 4.0 { fail bad_cell(row, :arch) }

  given_width = if cell(row, :width).is_empty() { usual_width } else { number(row, :width) }
  width = Width.of(given_width) else fail bad_cell(row, :width)

  has_eyes = match cell(row, :eyes).lower_ascii() {
    "yes" => true
    "no" | "" => false
    else => fail bad_cell(row, :eyes)
  }

  side = Side.from_name(cell(row, :side).lower_ascii())
  if side is none and not cell(row, :side).is_empty() { fail bad_cell(row, :side) }

  Leaf { name, length, thickness, width, arch, has_eyes, side }
}

// An optional column that's left out reads as empty.
fn cell(row: csv.Reader, column: Column) -> Str { unicode.trim(row.get(column.name) else "") }

// Accepts a decimal comma, which a spreadsheet in Spanish writes.
fn number(row: csv.Reader, column: Column) -> F64 {
  cell(row, column).replace(",", ".").to_float() else fail bad_cell(row, column)
}

fn bad_cell(row: csv.Reader, column: Column) -> BadList {
  problem = "{column.name} must be {column.expects}, not \"{cell(row, column)}\""
  BadList { line: row.line, problem }
}
