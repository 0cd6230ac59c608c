// Finds room on the contours for labels that give their depths. Positions are on the page.
import ./contours { Line, Position }

// The angle is in degrees, from -90 to 90, so that no label is upside down.
pub data Label { at: Position, angle: F64, level: Int }

// A label needs a stretch of line that's this long and nearly straight.
const stretch = 44.0
const least_straightness = 0.85

const least_spacing = 46.0
const least_spacing_in_level = 260.0

// Adds labels along one of a level's lines, wherever they fit among those that are there already.
pub fn add_along(edit labels: List<Label>, line: Line, level: Int, has_room: fn(Position) -> Bool) {
  marks = evenly_spaced(line, stretch / 4.0)
  for i in 4..marks.size {
    chord = marks[i] - marks[i - 4]
    at = marks[i - 2]
    if chord.length() >= least_straightness * stretch
        and has_room(at)
        and is_clear(labels, at, level) {
      labels.push(Label { at, angle: (chord.y / chord.x).atan().to_degrees(), level })
    }
  }
}

fn is_clear(labels: [Label], at: Position, level: Int) -> Bool {
  labels.all(label => {
    (label.at - at).length()
      >= if label.level == level { least_spacing_in_level } else { least_spacing }
  })
}

// Returns positions on the line, each one `step` from the last as the crow flies. That passes over
// the small wiggles that a dense scan's noise gives.
fn evenly_spaced(line: Line, step: F64) -> List<Position> {
  var marks = copy line.first_items(1)
  for i in 1..line.size {
    while (line[i] - marks[marks.size - 1]).length() >= step {
      marks.push(exit_from_circle(line[i - 1], line[i], marks[marks.size - 1], step))
    }
  }

  marks
}

// Where the way from `from` to `to` leaves a circle that it passes through.
fn exit_from_circle(from: Position, to: Position, centre: Position, radius: F64) -> Position {
  ahead = (to - from).normalize() else panic("one end is outside the circle, and the other isn't")
  aside = (centre - from).cross(ahead)
  from + ahead * ((centre - from).dot(ahead) + max(radius * radius - aside * aside, 0.0).sqrt())
}
