pub fn scan_of(text: Str, unit: Unit) -> Scan {
  var reader = Reader.new(unit)
  for line in text.lines() { reader.add_line(line) }
  reader.finish()
}

pub fn read_text(text: Str, unit: Unit = :m) -> List<Point> { scan_of(text, unit).points }

test "columns are separated by spaces, tabs, commas or semicolons" {
  line = each("1 -2.5 3e1", " 1\t-2.5\t 30 ", "1, -2.5, 30", "1;-2.5;30", "1 -2.5 30 255 red")
  expect read_text(line) == [vectors.vec3(1.0, -2.5, 30.0)]
}

test "numbers that are lined up by tabs, or only partly separated by them, are refused" {
  line = each("1\t\t2\t\t3", "\t1\t2\t3", " 1\t-2.5  30 ", "1 2\t3", "1 2 3\t7")
  expect read_text(line) fails BadLine { number: 1, problem: :not_a_point }
}

test "tabs don't separate columns at a line's ends alone, or beside commas or semicolons" {
  line = each("\t1 2 3", "1 2 3\t", "1,\t2,\t3", "1\t;\t2\t;\t3")
  expect read_text("{each("1\t2\t3", line)}\n{line}") == List.filled(2, vectors.vec3(1.0, 2.0, 3.0))
}

test "several tabs around a point are empty columns, just where the rest of the file has tabs" {
  line = each("\t\t\t9 8 7", "\t\t\t9,8,7", "\t9 8 7\t", "9 8 7\t\t")
  expect read_text(line) == [vectors.vec3(9.0, 8.0, 7.0)]
  expect read_text("{line}\n1\t2\t3\n1 2 3").size == 3
  expect read_text("{line}\n1\t2\t3\n{line}") fails BadLine { number: 1, problem: :not_a_point }
}

test "comments, blank lines and one header are skipped" {
  start = each("# scan\n\n", "//X,Y,Z\n", "x,y,z\n", "1\n", "# scan\neast north up\n")
  expect read_text("{start}1 2 3") == [vectors.vec3(1.0, 2.0, 3.0)]
}

test "a further column may hold a comma or a semicolon, and its name a number" {
  text = each("1 2 3 255,0,0", "1,2,3,bolt; rusty", "X,Y,Z,Return 1\n1,2,3,0")
  expect read_text(text) == [vectors.vec3(1.0, 2.0, 3.0)]
}

// The pieces that further columns are made of.
table Scrap | text: Str {
  space     | " "
  tab       | "\t"
  comma     | ","
  semicolon | ";"
  whole     | "255"
  fraction  | "-0.5"
  word      | "bolt"
  nan       | "nan"
}

test "whatever follows the third column is ignored, in a point or a header" (rest: List<Scrap>) {
  separator = each(" ", "\t", ",", ", ", " , ", ";", "; ")
  further = separator + rest.map(scrap => scrap.text).join("")
  header = ["east", "north", "up"].join(separator) + further
  point = ["1", "-2.5", "30"].join(separator) + further
  file = "{each("", header)}\n{point}"

  // A tab between two words takes the place of spaces as the separator.
  if separator == " " and point.trim().has('\t') {
    expect read_text(file) fails BadLine { .. }
  } else {
    expect read_text(file) == [vectors.vec3(1.0, -2.5, 30.0)]
  }
}

// What a spreadsheet's cell may hold, and its value if that's one number.
table Cell         | text: Str   | value: F64? {
  whole            | "7"         | 7.0
  padded           | "  -2.5 "   | -2.5
  empty            | ""          | none
  spaces           | "  "        | none
  word             | "bolt"      | none
  decimal_comma    | "1,5"       | none
  spaced_thousands | "2 000"     | none
  spaced_millions  | "2 600 099" | none
  with_commas      | "9,8,7"     | none
  with_semicolons  | "9;8;7"     | none
}

test "a spreadsheet's row is read from its first three cells, or is refused by its number" (
  further: List<Cell>,
) {
  (east, north, up) = (each(Cell.all), each(Cell.all), each(Cell.all))
  row = ([east, north, up] + further).map(cell => cell.text).join("\t")
  sheet = "x\ty\tz\n{row}\n1\t2\t3"
  last = vectors.vec3(1.0, 2.0, 3.0)
  if (east.value, north.value, up.value) is (some(x), some(y), some(z)) {
    expect read_text(sheet) == [vectors.vec3(x, y, z), last]
  } else if row.is_blank() {
    expect read_text(sheet) == [last]
  } else {
    expect read_text(sheet) fails BadLine { number: 2, .. }
  }
}

test "a line that isn't a point is refused by its number" {
  line = each("1 2", "1 2 x", "x y z", "7", "1,,2,3", "1,5 2,5 3,5", "1,5;2,5;3,5")
  expect read_text("# scan\n1 2 3\n{line}") fails BadLine { number: 3, problem: :not_a_point }
}

test "commas inside numbers aren't taken for separators, where commas also separate them" {
  line = each("1,5, 2,5, 3,5", "512,345.1, 5,432,100.2, 1,800.0")
  expect read_text(line) fails BadLine { number: 1, .. }
}

type Eighths = Int where -80_000_000 <= it <= 80_000_000
type Style = plain | decimal_comma | thousands_commas

fn written(eighths: Eighths, style: Style) -> Text {
  size = eighths.abs()
  whole = if style is :thousands_commas { (size / 8).with_commas() } else { "{size / 8}" }
  mark = if style is :decimal_comma { "," } else { "." }
  fraction = if size % 8 == 0 { "" } else { "{mark}{size % 8 * 125}" }
  "{if eighths < 0 { "-" } else { "" }}{whole}{fraction}"
}

// A bare comma is left out, since "1,5,2,5,3,5" is also a good point with three further columns.
test "a point is read as it was meant, unless its numbers hold commas, and then it's refused" (
  east: Eighths,
  north: Eighths,
  up: Eighths,
) {
  style = each(Style.all)
  numbers = [east, north, up].map(eighths => written(eighths, style))
  line = numbers.join(each(" ", "\t", ";", "; ", ", ", ",\t", ",   ", " , ", " ,"))
  if numbers.any(number => number.has(',')) {
    expect read_text(line) fails BadLine { number: 1, .. }
  } else {
    expect read_text(line) == [vectors.vec3(F64(east), F64(north), F64(up)) / 8.0]
  }
}

test "columns of a fixed width are read, even where a number fills its column" {
  line = each("  1.5,200.0,  3.0,  7,  8", "  1.5,  200,  3.0,255", "1.5,200,3, 255, 0")
  expect read_text(line) == [vectors.vec3(1.5, 200.0, 3.0)]
}

test "coordinates reach 100,000 km in any unit" {
  expect read_text("1e8 -1e8 0").size == 1
  expect read_text("1e11 -1e11 0", :mm).size == 1
  expect read_text("0 0 -100000001") fails BadLine { number: 1, problem: :out_of_range }
  expect read_text("0 0 0\n1 2 {each("nan", "inf", "1e999")}") fails BadLine { number: 2, .. }
}

test "any bytes give a finite point, nothing or a refusal" (line: List<u8>) {
  var reader = Reader.new(:m)
  reader.add_line(line) catch _ {}
  expect reader.scan.points.all(point => point.is_finite())
}
