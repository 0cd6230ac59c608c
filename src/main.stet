// The command line, and the steps of a run in their order.
import cli
import io
import ./cleaning { Selection, is_wanted }
import ./coordinates { Unit }
import ./delaunay { Surface }
import ./failure { Failure }
import ./frame { Frame }
import ./levels
import ./lines
import ./mesh { Mesh, uses_only }
import ./mesh_file { MeshFormat }
import ./obj
import ./orientation { Face }
import ./overwriting { Paths }
import ./plane
import ./region { Region }
import ./scan { Scan }
import ./stl
import ./summary
import ./svg { Relief }

type Length = levels.Millimetres where it > 0, "must be more than 0 mm"

// Draws depth contours of a rock face from its laser scan.
data Options {
  points: cli.File,              // a text file with east, north and up on each line
  interval: Length,              // the depth between contours, in millimetres
  out: cli.File?,                // save the SVG map here, and don't print it
  mesh: cli.File?,               // also save the triangles as OBJ, or as STL if it ends in .stl
  max_gap: Length?,              // leave out triangles with a side longer than this
  units: Unit = :m,              // the unit of the file's coordinates
  facing: orientation.Bearing?,  // roughly the bearing that the face looks out toward
  keep: List<Region>,            // map only the points in these boxes, such as -3:4.5,:,0.2:
  cut: List<Region>,             // leave out the points in these boxes
  strays: Length?,               // drop points that have fewer than four others this near
  thin: Length?,                 // keep one point in each square of this side
}

Options is cli.Cli {
  points as "POINTS",
  interval as "INTERVAL",
  out as "-o --out",
  max_gap as "--max-gap MM",
  units as "--units",
  facing as "--facing DEGREES",
  keep as "--keep BOX",
  cut as "--cut BOX",
  strays as "--strays MM",
  thin as "--thin MM"
}

fn Options.asks_for_cleaning(self) -> Bool {
  not @keep.is_empty() or not @cut.is_empty() or @strays is not none or @thin is not none
}

fn Options.paths(self) -> Paths {
  Paths { points: @points.path(), out: @out?.path(), mesh: @mesh?.path() }
}

fn Options.mesh_format(self) -> MeshFormat {
  if @mesh is some(file) and file.text().lower_ascii().ends_with(".stl") { :stl } else { :obj }
}

fn main() -> u8 {
  options = cli.read<Options>("relief") catch e { return cli.report(e) }
  run(options) catch failure { return failure.report() }
  0
}

// Files are changed only by the saves in `run`, which has a claim about them.
claim never uses files except [files.read, io.save_or_print]
claim never uses io.save_or_print except [run]

// Whether the system has said that the name doesn't lead to the scan, by any link.
spec fn was_told_apart(path: Path, options: Options) -> Bool {
  io.is_same_file(path, options.points.path()) returned false
}

fn run(options: Options) {
  // Nothing is saved under a name until the system has said that it isn't the scan. It has said so
  // since the triangulation and any earlier save, as a link may have been made while they ran.
  claim before io.save_or_print(target, _) {
    if target is some(path) {
      was_told_apart(path, options)
        and (after delaunay.triangulate returned _ { was_told_apart(path, options) })
        and (after io.save_or_print returned _ { was_told_apart(path, options) })
    }
  }

  // Nothing is saved or printed until the scan, its plane, its triangles and its levels have all
  // been accepted, and none is refused after that.
  claim before io.save_or_print(_, _) {
    read_scan returned _
      and find_face returned _
      and find_surface returned _
      and find_relief returned _
  }

  claim if read_scan failed or find_face failed or find_surface failed or find_relief failed {
    io.save_or_print never called and svg.write never called
  }

  // If the mesh can't be saved, there's no map.
  claim if save_mesh failed { fails and svg.write never called }

  claim before io.reader(path) { path == options.points.path() }

  // The map's levels are for the interval that was asked for.
  claim before svg.write(_, _, _, _, relief, _) { relief.interval == options.interval.units }

  // No point that the boxes rule out goes into the fit.
  claim before find_face(source, fitted, _) {
    last read_scan returned whole
      and identical(source, whole)
      and every i in fitted.kept { is_wanted(whole.points[i], options.keep, options.cut) }
  }

  // Unless strays are dropped, all the others do.
  claim before find_face(source, fitted, _) {
    every i, point in source.points {
      if options.strays is none and is_wanted(point, options.keep, options.cut) {
        fitted.kept.has(i)
      }
    }
  }

  // The map's counts are of the whole file, and its triangles use only points that count as kept.
  // Each of those was in the fit.
  claim before svg.write(_, counted, _, drawn, _, _) {
    last read_scan returned whole
      and counted.total == whole.points.size
      and uses_only(drawn.mesh.triangles, counted.kept)
      and last find_face(_, fitted, _) returned _
      and every i in counted.kept { fitted.kept.has(i) }
  }

  // Nor does the mesh file have any other triangles.
  claim before save_mesh(_, _, saved, _, _) {
    last find_surface returned found and identical(saved, found.mesh)
  }

  // Nothing is left out unless that was asked for.
  claim before find_surface(source, chosen, _, _) {
    if options.keep.size == 0
        and options.cut.size == 0
        and options.strays is none
        and options.thin is none {
      chosen.kept.size == source.points.size and not chosen.is_cleaned
    }
  }

  paths = options.paths()
  paths.refuse_overwriting()
  scanned = read_scan(options.points.path(), options.units)
  var selection = Selection.new(scanned.points.size, options.asks_for_cleaning())
  selection.crop(scanned.points, options.keep, options.cut)
  if options.strays is some(radius) {
    selection.drop_strays(scanned.points, scanned.unit, radius.units)
  }

  face = find_face(scanned, selection, options.facing)
  frame = Frame.new(face.plane, scanned.unit)
  if options.thin is some(side) { selection.thin(scanned.points, frame, side.units) }

  surface = find_surface(scanned, selection, frame, options.max_gap)
  relief = find_relief(surface, options.interval)

  // Names may lead elsewhere by now, and a link to the mesh's name does once the mesh exists.
  paths.refuse_overwriting()
  if options.mesh is some(file) {
    save_mesh(file.path(), options.mesh_format(), surface.mesh, frame, scanned)
    paths.refuse_overwriting()
  }

  name = options.points.text()
  title = name.cut_last('/').1 else name
  io.save_or_print(
    options.out?.path(),
    add => svg.write(title, selection, face, surface, relief, add),
  ) catch e {
    fail Failure.write_failed("can't write the map: {e}")
  }

  summary.print(face, selection, surface.mesh, options.mesh_format(), relief)
}

fn read_scan(path: Path, unit: Unit) -> Scan {
  claim if succeeds { result.points.size >= result.count }

  var reader = scan.Reader.new(unit)
  {
    each_line(path, line => reader.add_line(line))
    reader.finish()
  } catch e {
    match e {
      scan.BadLine(bad) => fail Failure.bad_scan(bad.message())
      scan.CutShort(cut) => fail Failure.bad_scan(cut.message())
      io.Error(reason) => fail Failure.cannot_start("{reason}")
    }
  }
}

fn each_line<E>(path: Path, handle: fn([u8]) fails E) {
  var reader = io.reader(path), splitter = lines.Splitter.new()
  while reader.next() is some(chunk) { splitter.add(chunk, handle) }
  splitter.finish(handle)
}

fn find_face(scanned: Scan, selection: Selection, facing: orientation.Bearing?) -> Face {
  // The plane and its side come from the points that are kept, and from no others.
  spec remaining = selection.kept.map(i => scanned.points[i])
  claim before plane.fit(given, _) { identical(given, remaining) }
  claim before orientation.find_outside(_, given, _, _) { identical(given, remaining) }

  points = selection.kept.map(i => scanned.points[i])
  fitted = plane.fit(points, scanned.unit) catch e {
    reason = match e {
      :too_few_points => "a plane needs at least three points"
      :on_one_line => "the points are all on one line, so no plane fits them best"
    }

    fail unmappable(reason, scanned, selection)
  }

  orientation.find_outside(fitted, points, scanned.unit, facing) catch _ {
    fail Failure.cannot_start("--facing points along the face, and not out of it")
  }
}

fn find_surface(scanned: Scan, selection: Selection, frame: Frame, max_gap: Length?) -> Surface {
  // Spot n is the scan's point n, so an index of a spot is also an index of a point.
  claim if succeeds {
    result.mesh.spots.size == scanned.points.size
      and every i, point in scanned.points { result.mesh.spots[i] == frame.flatten(point) }
  }

  claim if succeeds { uses_only(result.mesh.triangles, selection.kept) }

  spots = scanned.points.map(point => frame.flatten(point))
  surface = delaunay.triangulate(spots, selection.kept, max_gap?.units)
  if surface.mesh.triangles.is_empty() {
    limit = if max_gap is none { "" } else { " whose sides are within --max-gap" }
    fail unmappable("the points make no triangle{limit}", scanned, selection)
  }

  surface
}

// A wrong box or unit often leaves nothing, so after cleaning this says where the points are.
fn unmappable(reason: Str, scanned: Scan, selection: Selection) -> Failure {
  if not selection.is_cleaned { return :bad_scan(reason) }

  left = "{selection.kept.size.with_commas()} of {selection.total.with_noun("point", "points")}"
  whole = Region.around(scanned.points)
  :bad_scan("{reason}. Cleaning left {left}. The whole file is within --keep {whole}")
}

fn find_relief(surface: Surface, interval: Length) -> Relief {
  claim if succeeds { result.interval == interval.units }

  Relief.of(surface, interval.units) catch too_many {
    numbers = "{too_many.count.with_commas()} levels, and the limit is {levels.limit.with_commas()}"
    fail Failure.cannot_start("the map would have {numbers}. The interval is in millimetres")
  }
}

fn save_mesh(path: Path, format: MeshFormat, mesh: Mesh, frame: Frame, scanned: Scan) {
  // The file gets the mesh's own triangles, and the vertices that were turned back and checked.
  claim before obj.write(written, triangles, _, _) {
    triangles == mesh.triangles
      and last mesh_file.turn_back(_, spots, _) returned checked
      and spots == mesh.spots
      and identical(written, checked)
  }

  // An STL gets that same mesh, and those same vertices once their rounding has been accepted.
  claim before stl.write(written, saved, _, _, _) {
    identical(saved, mesh)
      and last mesh_file.turn_back(_, spots, _) returned checked
      and spots == mesh.spots
      and last stl.round(given, judged, _, source) returned accepted
      and identical(given, checked)
      and identical(judged, mesh)
      and identical(source, scanned)
      and identical(written, accepted)
  }

  // An STL that's refused fails the save before the file is touched.
  claim if stl.round failed { fails and io.save_or_print never called }

  vertices = mesh_file.turn_back(frame, mesh.spots, scanned)
  {
    match format {
      :obj => io.save_or_print(path, add => obj.write(vertices, mesh.triangles, scanned.unit, add))
      :stl => {
        corners = stl.round(vertices, mesh, frame, scanned)
        io.save_or_print(path, add => stl.write(corners, mesh, frame, scanned.unit, add))
      }
    }
  } catch e {
    reason = match e {
      stl.Damage(damage) => damage.message()
      io.Error(error) => "{error}"
    }

    fail Failure.write_failed("can't write the mesh: {reason}")
  }
}
