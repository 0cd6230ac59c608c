fn read_text(text: Str, unit: Unit = :m) -> List<Point> {
  var scan = Scan.new(unit)
  for line in text.lines() { scan.add_line(line) }
  scan.finish()
  scan.points
}

test "columns are separated by spaces, tabs, commas or semicolons" {
  line = each("1 -2.5 3e1", " 1\t-2.5\t 30 ", "1, -2.5, 30", "1;-2.5;30", "1 -2.5 30 255 red")
  expect read_text(line) == [vectors.vec3(1.0, -2.5, 30.0)]
}

test "numbers that are lined up by tabs, or only partly separated by them, are refused" {
  line = each("1\t\t2\t\t3", "\t1\t2\t3", " 1\t-2.5  30 ", "1 2\t3", "1 2 3\t7")
  expect read_text(line) fails BadLine { number: 1, problem: :not_a_point }
}

test "tabs don't separate columns at a line's ends alone, or beside commas or semicolons" {
  line = each("\t1 2 3", "1 2 3\t", "1,\t2,\t3", "1\t;\t2\t;\t3")
  expect read_text("{each("1\t2\t3", line)}\n{line}") == List.filled(2, vectors.vec3(1.0, 2.0, 3.0))
}

test "several tabs around a point are empty columns, just where the rest of the file has tabs" {
  line = each("\t\t\t9 8 7", "\t\t\t9,8,7", "\t9 8 7\t", "9 8 7\t\t")
  expect read_text(line) == [vectors.vec3(9.0, 8.0, 7.0)]
  expect read_text("{line}\n1\t2\t3\n1 2 3").size == 3
  expect read_text("{line}\n1\t2\t3\n{line}") fails BadLine { number: 1, problem: :not_a_point }
}

test "comments, blank lines and one header are skipped" {
  start = each("# scan\n\n", "//X,Y,Z\n", "x,y,z\n", "1\n", "# scan\neast north up\n")
  expect read_text("{start}1 2 3") == [vectors.vec3(1.0, 2.0, 3.0)]
}

test "a further column may hold a comma or a semicolon, and its name a number" {
  text = each("1 2 3 255,0,0", "1,2,3,bolt; rusty", "X,Y,Z,Return 1\n1,2,3,0")
  expect read_text(text) == [vectors.vec3(1.0, 2.0, 3.0)]
}

test "a tab-separated header may have a number inside a name, after its first three words" {
  expect read_text("Easting (m)\tNorthing (m)\tHeight (NAVD 88)\n1\t2\t3")
    == [vectors.vec3(1.0, 2.0, 3.0)]
}

// The pieces that further columns are made of.
table Scrap | text: Str {
  space     | " "
  tab       | "\t"
  comma     | ","
  semicolon | ";"
  whole     | "255"
  fraction  | "-0.5"
  word      | "bolt"
  nan       | "nan"
}

test "whatever follows the third column is ignored, in a point or a header" (rest: List<Scrap>) {
  separator = each(" ", "\t", ",", ", ", " , ", ";", "; ")
  further = separator + rest.map(scrap => scrap.text).join("")
  header = ["east", "north", "up"].join(separator) + further
  point = ["1", "-2.5", "30"].join(separator) + further
  file = "{each("", header)}\n{point}"

  // A tab between two words takes the place of spaces as the separator.
  if separator == " " and point.trim().has('\t') {
    expect read_text(file) fails BadLine { .. }
  } else {
    expect read_text(file) == [vectors.vec3(1.0, -2.5, 30.0)]
  }
}

// What a spreadsheet's cell may hold, and its value if that's one number.
table Cell         | text: Str   | value: F64? {
  whole            | "7"         | 7.0
  padded           | "  -2.5 "   | -2.5
  empty            | ""          | none
  spaces           | "  "        | none
  word             | "bolt"      | none
  decimal_comma    | "1,5"       | none
  spaced_thousands | "2 000"     | none
  spaced_millions  | "2 600 099" | none
  with_commas      | "9,8,7"     | none
  with_semicolons  | "9;8;7"     | none
}

test "a spreadsheet's row is read from its first three cells, or is refused by its number" (
  further: List<Cell>,
) {
  (east, north, up) = (each(Cell.all), each(Cell.all), each(Cell.all))
  row = ([east, north, up] + further).map(cell => cell.text).join("\t")
  sheet = "x\ty\tz\n{row}\n1\t2\t3"
  last = vectors.vec3(1.0, 2.0, 3.0)
  if (east.value, north.value, up.value) is (some(x), some(y), some(z)) {
    expect read_text(sheet) == [vectors.vec3(x, y, z), last]
  } else if row.is_blank() {
    expect read_text(sheet) == [last]
  } else {
    expect read_text(sheet) fails BadLine { number: 2, .. }
  }
}

table Meaning | names: Str {
  east        | "x e east easting"
  north       | "y n north northing"
  up          | "z up elevation height"
  nothing     | "id nx intensity upper"
}

// The ways that a header may write a name.
type Dress = bare | capitals | quoted | single_quoted | padded | with_unit | with_remark | tagged

data Column { meaning: Meaning, spelling: u8, dress: Dress }

fn Column.heading(self) -> Text {
  name = @meaning.names.words().list()[@spelling % 4]
  match @dress {
    :bare => "{name}"
    :capitals => name.upper_ascii()
    :quoted => "\"{name}\""
    :single_quoted => "'{name}'"
    :padded => " {name}  "
    :with_unit => "{name} (m)"
    :with_remark => "{name}[grid,local;\t(y) z]"
    :tagged => "(x) {name}"
  }
}

// A further name may hold some other separator.
fn write_header(headings: [Text]) -> Text {
  (separator, further) =
    each((",", "a b\tc"), (";", "a b\tc"), ("\t", "r,g;b"), (" ", "rgb"), (" , ", "a b\tc"))
  headings.join(separator) + if headings.size >= 3 { each("", separator + further) } else { "" }
}

// The first few columns are put right, since few drawn headers would be in order otherwise.
test "a header is refused just when it first names east, north or up in another's column" (
  drawn: List<Column>,
) {
  var columns = copy drawn
  for i in 0..min(each(0..=3), columns.size) { columns[i].meaning = Meaning.all[i] }
  header = write_header(columns.map(column => column.heading()))

  first = [Meaning.east, :north, :up].map(axis => columns.find_where(it => it.meaning == axis))
  if (first[0] else 0, first[1] else 1, first[2] else 2) == (0, 1, 2) {
    expect read_text("{header}\n1 2 3") == [vectors.vec3(1.0, 2.0, 3.0)]
  } else {
    expect read_text("{header}\n1 2 3") fails BadLine { number: 1, .. }
  }
}

// The ways that a header may put a unit in place of "#", and whether that names it.
table Mention       | pattern: Str         | is_named: Bool {
  absent            | ""                   | false
  round             | " (#)"               | true
  square            | "[#]"                | true
  padded            | " ( # )"             | true
  after_remark      | " (grid, local) [#]" | true
  before_remark     | " [#] (grid)"        | true
  inside_remark     | " (grid, [#])"       | true
  not_alone         | " (in #)"            | false
  spelled_otherwise | " (#s)"              | false
  no_brackets       | "_#"                 | false
}

data Measure { unit: Unit, mention: Mention, is_in_capitals: Bool, is_quoted: Bool }

fn Measure.heading(self, name: Str) -> Text {
  heading = name + @mention.pattern.replace("#", @unit.name)
  cased = if @is_in_capitals { heading.upper_ascii() } else { heading }
  if @is_quoted { "\"{cased}\"" } else { cased }
}

test "points are read in a unit just when none of the first three columns names another" (
  measures: List<Measure>,
  in_use: Unit,
) {
  names = each(["x", "y", "z"], ["a", "m", "ft"])
  headings = List.filled_by(measures.size, i => measures[i].heading(names.get(i) else "error"))
  header = write_header(headings)
  other = measures.first_items(3).first_where(it => it.mention.is_named and it.unit != in_use)
  points = read_text("{header}\n1 2 3", in_use) catch bad {
    named = (other else panic("a header that agrees was refused")).unit
    expect bad.message()
      .starts_with("line 1: the header names the unit {named}, but the unit in use is {in_use}.")
    return
  }

  expect other is none and points == [vectors.vec3(1.0, 2.0, 3.0)]
}

test "a unit says nothing in a comment, or before a column's name" {
  start = each("# X (ft),Y (ft),Z (ft)", "//X [ft]", "(ft) X,(ft) Y,(ft) Z", "(ft) X Y Z")
  expect read_text("{start}\n1 2 3") == [vectors.vec3(1.0, 2.0, 3.0)]
}

test "a first column with no name still counts" {
  header = each(",x,y,z", ";x;y;z", "\tx\ty\tz", `"","x","y","z"`)
  expect read_text(header) fails BadLine { number: 1, problem: :wrong_header(:wrong_order) }
}

test "a comma in a further name doesn't hide the order of a tab-separated header" {
  expect read_text("Northing\tEasting\tElevation\tR,G,B\n1\t2\t3\t9,8,7") fails BadLine {
    number: 1,
    problem: :wrong_header(:wrong_order),
  }
}

test "a comment isn't a header, and an unknown name says nothing" {
  start = each("# north,east,up", "//Y,X,Z", "lat,lon,alt", "north wall,east end")
  expect read_text("{start}\n1 2 3") == [vectors.vec3(1.0, 2.0, 3.0)]
}

test "a line that isn't a point is refused by its number" {
  line = each("1 2", "1 2 x", "x y z", "7", "1,,2,3", "1,5 2,5 3,5", "1,5;2,5;3,5")
  expect read_text("# scan\n1 2 3\n{line}") fails BadLine { number: 3, problem: :not_a_point }
}

test "commas inside numbers aren't taken for separators, where commas also separate them" {
  line = each("1,5, 2,5, 3,5", "512,345.1, 5,432,100.2, 1,800.0")
  expect read_text(line) fails BadLine { number: 1, .. }
}

type Eighths = Int where -80_000_000 <= it <= 80_000_000
type Style = plain | decimal_comma | thousands_commas

fn written(eighths: Eighths, style: Style) -> Text {
  size = eighths.abs()
  whole = if style is :thousands_commas { (size / 8).with_commas() } else { "{size / 8}" }
  mark = if style is :decimal_comma { "," } else { "." }
  fraction = if size % 8 == 0 { "" } else { "{mark}{size % 8 * 125}" }
  "{if eighths < 0 { "-" } else { "" }}{whole}{fraction}"
}

// A bare comma is left out, since "1,5,2,5,3,5" is also a good point with three further columns.
test "a point is read as it was meant, unless its numbers hold commas, and then it's refused" (
  east: Eighths,
  north: Eighths,
  up: Eighths,
) {
  style = each(Style.all)
  numbers = [east, north, up].map(eighths => written(eighths, style))
  line = numbers.join(each(" ", "\t", ";", "; ", ", ", ",\t", ",   ", " , ", " ,"))
  if numbers.any(number => number.has(',')) {
    expect read_text(line) fails BadLine { number: 1, .. }
  } else {
    expect read_text(line) == [vectors.vec3(F64(east), F64(north), F64(up)) / 8.0]
  }
}

test "columns of a fixed width are read, even where a number fills its column" {
  line = each("  1.5,200.0,  3.0,  7,  8", "  1.5,  200,  3.0,255", "1.5,200,3, 255, 0")
  expect read_text(line) == [vectors.vec3(1.5, 200.0, 3.0)]
}

test "a damaged first point isn't taken for a header" {
  line = each("1 2", "x 2 3", "1,5 2,5 3,5", "1,5;2,5;3,5", "\t\t\t9\t8", "not a number\t2\t3")
  expect read_text(line) fails BadLine { number: 1, problem: :not_a_point }
}

test "a first point that the scanner couldn't measure isn't taken for a header" {
  line = each("nan nan nan", "NaN,NaN,NaN", "inf inf inf", "nan", "\tnan\tnan")
  expect read_text("{line}\n1 2 3") fails BadLine { number: 1, .. }
}

test "coordinates reach 100,000 km in any unit" {
  expect read_text("1e8 -1e8 0").size == 1
  expect read_text("1e11 -1e11 0", :mm).size == 1
  expect read_text("0 0 -100000001") fails BadLine { number: 1, problem: :out_of_range }
  expect read_text("0 0 0\n1 2 {each("nan", "inf", "1e999")}") fails BadLine { number: 2, .. }
}

test "any bytes give a finite point, nothing or a refusal" (line: List<u8>) {
  var scan = Scan.new(:m)
  scan.add_line(line) catch _ {}
  expect scan.points.all(point => point.is_finite())
}
