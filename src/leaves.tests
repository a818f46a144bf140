import random

const header = "name,length,thickness,arch\n"

fn problem_with(text: Str) -> Text {
  _ = parse(text, 50.0) catch e { return "{e.line}: {e.problem}" }
  "accepted"
}

test "reads a plain list" {
  expect parse("{header}Lada 1,1200,6.5,140\nflat,600,8,0\nsagged,900,6,-12\n", 45.0) == [
    Leaf { name: "Lada 1", length: 1200, thickness: 6.5, width: 45.0, arch: 140.0 },
    Leaf { name: "flat", length: 600, thickness: 8.0, width: 45.0, arch: 0.0 },
    Leaf { name: "sagged", length: 900, thickness: 6.0, width: 45.0, arch: -12.0 },
  ]
}

test "reads what a spreadsheet in Spanish saves" {
  text = "\u{feff}Arch; Name ;Length;Thickness;Width;Eyes;Note\r\n"
    + "180,5;camión;1400;7,25;57;Yes;de Raúl\r\n;;;;;;\r\n90; b ;800;6;;;\r\n"
  expect parse(text, 50.0) == [
    Leaf {
      name: "camión",
      length: 1400,
      thickness: 7.25,
      width: 57.0,
      arch: 180.5,
      has_eyes: true,
    },
    Leaf { name: "b", length: 800, thickness: 6.0, width: 50.0, arch: 90.0 },
  ]
}

test "refuses a header with a missing or misspelled column" {
  expect problem_with("") == `1: the header has no "name" column`
  expect problem_with("name,length,arch\n") == `1: the header has no "thickness" column`
  expect problem_with("name,length,thickness,arch,widht\n")
    == `1: the column "widht" isn't one of name, length, thickness, arch, width, eyes, side, note`
}

test "a mistake in the header is reported at the header's own line" {
  columns = each("name,length,arch", "name,length,thickness,arch,widht")
  expect problem_with("\n\n{columns}\n").starts_with("3: ")
}

test "refuses a length that isn't in whole millimeters" {
  length = each("", "58", "99", "5001", "1.400", "1400mm", "-900")
  expect problem_with("{header}a,{length},6,0")
    == "2: length must be a whole number of mm from 100 to 5000, not \"{length}\""
}

test "refuses other sizes that can't be right" {
  expect problem_with("{header}a,900,0.25,90") == `2: thickness must be from 1 to 50 mm, not "0.25"`
  expect problem_with("{header}a,900,nan,90") == `2: thickness must be from 1 to 50 mm, not "nan"`
  expect problem_with("{header}a,900,6,225\nb,900,6,-226")
    == `3: arch must be a number of mm, at most a quarter of the length, not "-226"`
  expect problem_with("name,length,thickness,arch,width\na,900,6,90,2")
    == `2: width must be from 10 to 200 mm, not "2"`
  expect problem_with("name,length,thickness,arch,eyes\na,900,6,90,2")
    == `2: eyes must be yes or no, not "2"`
}

const sided_header = "name,length,thickness,arch,side\n"

test "reads which side of the car a leaf is on" {
  rows = "a,900,6,90,left\nb,900,6,90, Right \nc,900,6,90,\nd,900,6,90,LEFT\n"
  expect parse(sided_header + rows, 50.0).map(leaf => leaf.side) == [:left, :right, none, :left]
}

test "refuses any other side at its line" {
  side = each("both", "l", "spare", "izquierda", "left right")
  expect problem_with("{sided_header}a,900,6,90,left\nb,900,6,90,{side}\n")
    == "3: side must be left, right or empty, not \"{side}\""
}

test "each size is accepted up to its limits, and no further" {
  columns = "name,length,thickness,arch,width\n"
  expect problem_with("{columns}least,100,1,-25,10\nmost,5000,50,1250,200") == "accepted"

  (sizes, culprit) = each(
    ("900,0.99,90,50", "thickness"),
    ("900,50.01,90,50", "thickness"),
    ("900,6,225.01,50", "arch"),
    ("900,6,1e999,50", "arch"),
    ("900,6,nan,50", "arch"),
    ("900,6,90,9.99", "width"),
    ("900,6,90,200.01", "width"),
  )
  expect problem_with("{columns}a,{sizes}").starts_with("2: {culprit} must be")
}

test "refuses a column that's given twice" {
  expect problem_with("name,length,thickness,arch,Thickness\na,900,6,90,7")
    == "1: two columns have the same name"
}

test "refuses names that wouldn't tell two leaves apart" {
  expect problem_with("{header}Jeep,900,6,90\njeep ,800,6,70")
    == `3: name must be a name that no other leaf has, not "jeep"`
  expect problem_with("{header},900,6,90")
    == `2: name must be a name that no other leaf has, not ""`
}

test "refuses names that differ only in what can't be seen" {
  lookalike = each("jeep 1\u{200e}", "\u{feff}jeep 1", "jeep\u{a0}1", "jeep  1")
  expect problem_with("{header}jeep 1,900,6,90\n{lookalike},900,6,90").starts_with("3: name must")
  expect problem_with("{header}\u{200b},900,6,90").starts_with("2: name must")
}

// What a reader sees of a name in a table.
fn as_seen(name: Str) -> Text {
  var seen = ""
  for c in unicode.format_table([[name]], [:left]).chars {
    if c.is_space() { seen.push(' ') } else if unicode.char_width(c) > 0 { seen.push_char(c) }
  }

  seen.words().list().join(" ")
}

test "the leaves of a list that's accepted can be told apart on the sheet" {
  pieces =
    " \t\n\u{1}\u{a0}\u{ad}\u{200b}\u{200e}\u{202e}\u{2028}\u{3000}\u{feff}\u{fffd}a".char_list()
  names = pieces.flat_map(c => ["{c}", "a{c}", "{c}a", "a{c}a", "a {c}a"].map(name => copy name))
  for one in names {
    for other in names {
      _ = parse("{header}\"{one}\",900,6,90\n\"{other}\",900,6,90", 50.0) catch _ { continue }
      expect as_seen(one) != "" and as_seen(one) != as_seen(other)
    }
  }

  expect problem_with("{header}año,900,6,90\nano,900,6,90\na no,900,6,90") == "accepted"
}

test "a decimal comma between commas isn't read as two sizes" {
  expect parse("{header}a,900,6,5,90", 50.0) fails BadList { line: 2, .. }
}

test "a damaged list is read or refused, and never crashes" (position: u8, new_byte: u8) {
  var bytes = copy "name,length,thickness,arch,width,eyes\n\"a\",900,6.5,90,45,yes\n".bytes
  bytes[Int(position) % bytes.size] = new_byte
  _ = problem_with(bytes.utf8_lossy())
}

// The claims know a leaf by its place in the pile, so they can't see a row that's read twice.
test "each row is read as one leaf, with its own sizes" (seed: Int) {
  var rng = random.new(seed)
  pile = List.filled_by(rng.below(40), i => {
    length = 100 + rng.below(4901)
    Leaf {
      name: "leaf {i}",
      length,
      thickness: 1.0 + 49.0 * rng.float(),
      width: 10.0 + 190.0 * rng.float(),
      arch: F64(length) * (rng.float() - 0.5) / 2.0,
      has_eyes: rng.below(2) == 0,
    }
  })

  var text = "name,length,thickness,width,arch,eyes\n"
  for leaf in pile {
    eyes = if leaf.has_eyes { "yes" } else { "no" }
    text.add("{leaf.name},{leaf.length},{leaf.thickness},{leaf.width},{leaf.arch},{eyes}\n")
  }

  expect parse(text, 50.0) == pile
  expect parse(text.replace(",", ";").replace(".", ","), 50.0) == pile
}

const noted_header = "name,length,thickness,arch,note\n"

test "ditto marks don't swallow the leaves between them" {
  text = "{noted_header}a,900,6,90,Volga\nb,900,6,90,\"\nc,900,6,90,\nd,900,6,90,\"\ne,900,6,90,\n"
  expect problem_with(text).starts_with("3: ") and problem_with(text).contains(`A " `)
}

// Notes that a member might type, with each one's separator written as a comma.
const closed_notes = ["", "rusty", `"rusty, but sound"`, `"was 2"" longer"`, `""`, `""""`]
const open_notes = [`"`, `"rusty`, `"was 2"" longer`, `"""`, `"a, b`]

// Lists a leaf for each note, with the note in the first or the last column.
fn noted_list(notes: [Str], is_note_first: Bool, separator: Str, line_end: Str) -> Text {
  thickness = if separator == ";" { "6,5" } else { "6.5" }
  var rows: List<List<Text>> = [["name", "length", "thickness", "arch", "note"]]
  for i, note in notes {
    rows.push(["leaf {i}", "900", thickness, "90", note.replace(",", separator)])
  }

  if is_note_first {
    for edit row in rows { row.reverse() }
  }

  rows.map(row => row.join(separator) + line_end).join("")
}

test "each line is read as one leaf, or the first that runs on is named" (seed: Int) {
  var rng = random.new(seed)
  all_notes = closed_notes[..] + open_notes
  for (separator, line_end) in [(",", "\n"), (";", "\r\n"), ("\t", "\n")] {
    notes = List.filled_by(2 + rng.below(5), _ => all_notes[rng.below(all_notes.size)])
    text = noted_list(notes, rng.below(2) == 0, separator, line_end)
    if notes.find_where(note => open_notes.has(note)) is some(row) {
      expect problem_with(text).starts_with("{row + 2}: ") and problem_with(text).contains(`A " `)
    } else {
      expect parse(text, 50.0).map(leaf => leaf.name) == List.filled_by(notes.size, i => "leaf {i}")
    }
  }
}

test "no cell runs over a line's end, wherever it is" {
  cell = "\"{each("\n", "\r\n", "\r")}\""
  (text, line) = each(
    ("name,length,thickness,arch,{cell}\na,900,6,90,", 1),
    ("\u{feff}\n\n{noted_header}\na,900,6,90,{cell}", 5),
    ("{noted_header}a,900,6,90,\n,,,,{cell}\n", 3),
    ("{noted_header}{cell},900,6,90,\n", 2),
    ("{noted_header}a,{cell},6,90,\n", 2),
  )
  expect problem_with(text).starts_with("{line}: ") and problem_with(text).contains(`A " `)
}
