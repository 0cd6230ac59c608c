// The summary of a run. It goes to standard error, since standard output may hold the map.
import io
import ./cleaning { Selection }
import ./levels { depth_text }
import ./mesh { Mesh }
import ./mesh_file { MeshFormat }
import ./orientation { Face }
import ./svg { Relief }

pub fn print(face: Face, selection: Selection, mesh: Mesh, format: MeshFormat, relief: Relief) {
  attitude = face.attitude()
  io.print_error("plane: {attitude.strike_and_dip()}; it {attitude.outlook()}")
  if face.evidence.doubt() is some(doubt) { io.print_error("warning: {doubt.warning}") }
  if selection.is_cleaned { io.print_error("clean: {selection.counts()}") }

  triangles = mesh.triangles.size.with_noun("triangle", "triangles")
  points = "{mesh.vertex_count()} of the {mesh.spots.size} points"
  saved = if format == :stl { ", saved as STL" } else { "" }
  io.print_error("mesh: {triangles} on {points}{saved}")
  depths = "{depth_text(relief.low)} to {depth_text(relief.high)} mm"
  io.print_error("depth: {depths}, with {relief.levels.size.with_noun("level", "levels")}")
}
