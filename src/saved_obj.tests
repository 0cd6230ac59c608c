// Reads an OBJ file back, for tests.
import vectors { vec3 }
import ./coordinates { Point }

// Each face has the numbers of its three vertices, which count from 1, as they do in the file.
pub data SavedObj { vertices: List<Point>, faces: List<List<Int>> }

pub fn read_obj(file: Str) -> SavedObj {
  var saved = SavedObj { vertices: [], faces: [] }
  for line in file.lines() {
    match line.words().list() {
      ["v", x, y, z] => saved.vertices.push(vec3(number(x), number(y), number(z)))
      ["f", a, b, c] => saved.faces.push([whole_number(a), whole_number(b), whole_number(c)])
      else => expect line.starts_with("#")
    }
  }

  saved
}

// The numbers of the vertices that the faces use, in order.
pub fn SavedObj.corners(self) -> List<Int> { Set.of(@faces.join([])).keys().sorted() }

fn number(word: Str) -> F64 { word.to_float() else panic("it's a number") }

fn whole_number(word: Str) -> Int { word.to_int() else panic("it's a whole number") }
