// The points of the compass, and its bearings, which are in degrees clockwise from north.
import ./vector { Vector }

// `easting` and `northing` say which way a point leans, if it does.
pub table Point | label: Str | bearing: Int | easting: Int | northing: Int {
  north         | "N"        | 0            | 0            | 1
  northeast     | "NE"       | 45           | 1            | 1
  east          | "E"        | 90           | 1            | 0
  southeast     | "SE"       | 135          | 1            | -1
  south         | "S"        | 180          | 0            | -1
  southwest     | "SW"       | 225          | -1           | -1
  west          | "W"        | 270          | -1           | 0
  northwest     | "NW"       | 315          | -1           | 1
}

// The direction of a compass bearing.
pub fn toward(degrees: F64) -> Vector { Vector.toward((degrees - 90.0).to_radians()) }

pub fn nearest_point(direction: Vector) -> Point {
  eighths_from_east = (direction.degrees() / 45.0).round().to_int_clamped()
  Point.all[(Int(Point.east) + eighths_from_east).floor_mod(8)]
}

test "a bearing is named for the point that it's within 22° of" (point: Point) {
  expect nearest_point(toward(F64(point.bearing + each(-22, 0, 22)))) == point
}
