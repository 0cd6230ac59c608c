// Decides which side of a plane is the open air, and works out the plane's strike and dip.
// Bearings are clockwise from north, which is the y axis.
import ./coordinates { Point, Unit }
import ./plane { Plane }

pub type Bearing = F64 where 0.0 <= it <= 360.0, "must be a bearing from 0 to 360"

// How the outside was chosen.
pub type Evidence = given_bearing | scanner_at_origin | guess

// What the map and the summary each say of a side that was only assumed.
pub data Doubt { on_map: Text, warning: Text }

pub fn Evidence.doubt(self) -> Doubt? {
  match self {
    :given_bearing => none
    :scanner_at_origin => Doubt {
      on_map: "side taken from the origin",
      warning: "open air is taken to be the origin's side. If the scanner didn't stand there, give --facing",
    }
    :guess => Doubt {
      on_map: "side guessed",
      warning: "which side is open air is a guess. If it's wrong, give --facing",
    }
  }
}

// The plane's normal points out of the rock.
pub data Face { plane: Plane, evidence: Evidence }

pub type BearingAlongFace {}

// An origin that's further off than this, in micrometres, is a map grid's and not a scanner's.
const scanner_range = 1e10

// An origin that's nearer to the plane than this, in micrometres, is on it.
const least_clearance = 1_000.0

// A given bearing has to be at least this many degrees away from the face's own line.
pub const least_angle_to_face = 5.0

// A part of a unit normal that's smaller than this is rounding error.
const negligible = 1e-9

pub fn find_outside(plane: Plane, points: [Point], unit: Unit, facing: Bearing?) -> Face {
  if facing is some(bearing) and not is_level(plane) {
    agreement = (bearing - bearing_of(plane.normal)).to_radians().cos()
    if agreement.abs() < least_angle_to_face.to_radians().sin() { fail BearingAlongFace {} }
    return Face { plane: reversed_if(plane, agreement < 0.0), evidence: :given_bearing }
  }

  if could_scan_from_origin(plane, points, unit) {
    is_inward = plane.distance_to(Point.zero()) < 0.0
    return Face { plane: reversed_if(plane, is_inward), evidence: :scanner_at_origin }
  }

  // An upright plane has no upper side, so it's seen from the south, or else from the east.
  upward = [plane.normal.z, -plane.normal.y].first_where(part => part.abs() > negligible)
    else plane.normal.x
  Face { plane: reversed_if(plane, upward < 0.0), evidence: :guess }
}

fn could_scan_from_origin(plane: Plane, points: [Point], unit: Unit) -> Bool {
  clearance = plane.distance_to(Point.zero()).abs()
  plane.centre.length() * unit.micrometres <= scanner_range
    and clearance * unit.micrometres > least_clearance
    and points.all(point => plane.distance_to(point).abs() < clearance)
}

fn reversed_if(plane: Plane, is_inward: Bool) -> Plane {
  if is_inward { plane.reversed() } else { plane }
}

pub fn is_level(plane: Plane) -> Bool { plane.normal.xy().length() < negligible }

fn bearing_of(direction: Point) -> F64 { direction.x.atan2(direction.y).to_degrees() }

// The angles are in degrees, rounded to a tenth. Strike follows the right-hand rule: as you look
// along it, the plane dips to your right. A level plane has no bearings.
pub data Attitude { dip: F64, is_overhanging: Bool, bearings: Bearings? }
pub data Bearings { strike: F64, dip_direction: F64, facing: F64 }

pub fn Face.attitude(self) -> Attitude {
  normal = @plane.normal
  dip = normal.xy().length().atan2(normal.z.abs()).to_degrees().round_to(1)
  is_overhanging = normal.z < 0.0 and dip < 90.0
  if is_level(@plane) { return Attitude { dip, is_overhanging, bearings: none } }

  // An overhang dips back into the hill.
  facing = bearing_of(normal)
  dip_direction = if is_overhanging { facing + 180.0 } else { facing }
  bearings = Bearings {
    strike: on_compass(dip_direction - 90.0),
    dip_direction: on_compass(dip_direction),
    facing: on_compass(facing),
  }

  Attitude { dip, is_overhanging, bearings }
}

fn on_compass(degrees: F64) -> F64 { ((degrees + 720.0) * 10.0).round().floor_mod(3600.0) / 10.0 }

const compass_points: List<Text> = ["N", "NE", "E", "SE", "S", "SW", "W", "NW"]

pub fn compass_point(degrees: F64) -> Str {
  eighths = (degrees / 45.0).round().to_int() else panic("a bearing is finite")
  compass_points[eighths.floor_mod(8)]
}

pub fn bearing_text(degrees: F64) -> Text { "{degrees.to_fixed(1).pad_start(5, '0')}°" }

pub fn Attitude.strike_and_dip(self) -> Text {
  bearings = @bearings else return "no strike, dip 0.0°"
  toward = compass_point(bearings.dip_direction)
  "strike {bearing_text(bearings.strike)}, dip {@dip.to_fixed(1)}° {toward}"
}

pub fn Attitude.outlook(self) -> Text {
  bearings = @bearings else return if @is_overhanging { "faces down" } else { "faces up" }
  overhang = if @is_overhanging { " and overhangs by {(90.0 - @dip).to_fixed(1)}°" } else { "" }
  "faces {bearing_text(bearings.facing)} ({compass_point(bearings.facing)}){overhang}"
}
