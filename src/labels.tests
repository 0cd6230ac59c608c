import vectors { vec2 }

test "a long line is labeled at intervals, and never upside down" {
  var labels = List<Label>()
  add_along(edit labels, [vec2(600.0, 0.0), vec2(0.0, 0.0)], 5, _ => true)
  expect labels.map(label => label.at.x.round()) == [578.0, 314.0, 50.0]
  expect labels.all(label => label.angle == 0.0 and label.at.y == 0.0 and label.level == 5)
}

test "labels on neighboring lines keep apart" {
  var labels = List<Label>()
  for level in 0..20 {
    add_along(edit labels, [vec2(F64(level), 0.0), vec2(F64(level), 400.0)], level, _ => true)
  }

  expect labels.size > 5
  for i, label in labels {
    expect labels[..i].all(other => (other.at - label.at).length() >= 46.0)
  }
}

test "a small ring, or a line with no room, has no label" {
  var labels = List<Label>()
  ring = List.filled_by(65, i => vec2((F64(i) / 10.0).cos(), (F64(i) / 10.0).sin()) * 12.0)
  add_along(edit labels, ring, 0, _ => true)
  add_along(edit labels, [vec2(0.0, 0.0), vec2(600.0, 0.0)], 0, _ => false)
  expect labels.is_empty()
}

test "a label stays on its line after a corner" {
  var labels = List<Label>()
  add_along(edit labels, [vec2(0.0, 0.0), vec2(30.0, 0.0), vec2(30.0, 600.0)], 5, _ => true)
  expect labels.size == 3 and labels.all(label => label.at.x == 30.0 or label.at.y == 0.0)
}

test "a label leans the way that its line does" {
  var labels = List<Label>()
  (drop, angle) = each((-300.0, -45.0), (300.0, 45.0))
  add_along(edit labels, [vec2(0.0, 0.0), vec2(300.0, drop)], 5, _ => true)
  expect labels.size == 2 and labels.all(label => label.angle.is_near(angle, 1e-9))
}
