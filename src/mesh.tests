import sim
import tasks

test "a triangle with no area never gets into a mesh" {
  var draft = Draft.new([Spot { x: 0, y: 0 }, Spot { x: 0, y: -8 }, Spot { x: 0, y: -4 }])
  draft.split(0, 0)
  draft.split(0, 1)
  draft.split(4, 2)

  sim.allow_panics(1)
  expect tasks.isolated(() => draft.finish(none).triangles.size) fails tasks.StopReport { .. }
}
