// The surface of a burrow's cast, as a mesh of small four-sided facets.
//
// A room is a cube that has been blown up into a lumpy ball. A side with no neighbor is a dome, and
// a side with one is drawn out into half a tunnel.
import vectors { vec3 }

import ./burrow { Burrow }
import ./camera { Point, Pose }
import ./grid

// With their lumps, these have to stay inside the balls that sight.stet reckons with.
const ball_radius = 0.322
const lump_height = 0.115

// The rings of half a tunnel, each as its distance from the room's center and its radius.
const tunnel_rings: List<(F64, F64)> = [(0.265, 0.185), (0.315, 0.143), (0.39, 0.128), (0.5, 0.124)]

const facets_across = 5

// `corners` go counterclockwise as seen from outside, and `grain` is a speckle from 0 to 1.
pub data Facet { room: Int, corners: [Point; 4], center: Point, normal: Point, grain: F64 }

pub fn mold(burrow: Burrow) -> List<Facet> {
  pivot = camera.middle(burrow.rooms)
  var facets = List<Facet>()
  for room, cell in burrow.rooms {
    for step in grid.steps {
      side = Side { center: camera.point_of(cell), outward: camera.point_of(step) }
      rows = if burrow.rooms.has(cell.plus(step)) { side.tunnel() } else { side.dome() }
      facets.append(stitch(rows.map(row => row.map(point => point - pivot)), room))
    }
  }

  facets
}

type Side { center: Point, outward: Point }

// The offset to a place on the cube's side, where `a` and `b` each count facets from one corner.
fn Side.across(self, a: Int, b: Int) -> Point {
  first = vec3(@outward.y, @outward.z, @outward.x)
  first * evenly_spaced(a) + @outward.cross(first) * evenly_spaced(b)
}

// Goes from -1 to 1 in steps of equal angle, so that facets come out about the same size.
fn evenly_spaced(step: Int) -> F64 {
  (90.0 * F64(step) / F64(facets_across) - 45.0).to_radians().tan()
}

fn Side.on_ball(self, across: Point) -> Point {
  offset = (@outward + across).normalize_or_zero() * ball_radius
  @center + offset * lumpiness(@center + offset)
}

fn Side.on_tunnel(self, across: Point, distance: F64, radius: F64) -> Point {
  axis = @center + @outward * distance
  offset = across.normalize_or_zero() * radius
  axis + offset * lumpiness(axis + offset)
}

fn Side.dome(self) -> List<List<Point>> {
  size = facets_across + 1
  List.filled_by(size, b => List.filled_by(size, a => @on_ball(@across(a, b))))
}

fn Side.tunnel(self) -> List<List<Point>> {
  rim = @rim()
  var rows: List<List<Point>> = [rim.map(across => @on_ball(across))]
  for (distance, radius) in tunnel_rings {
    rows.push(rim.map(across => @on_tunnel(across, distance, radius)))
  }

  rows
}

// Goes once round the edge of the side, and ends where it began.
fn Side.rim(self) -> List<Point> {
  last = facets_across
  List.filled_by(last, i => @across(i, 0))
    + List.filled_by(last, i => @across(last, i))
    + List.filled_by(last, i => @across(last - i, last))
    + List.filled_by(last + 1, i => @across(0, last - i))
}

// This is the same at x as at -x, so a mirror cast has its twin's lumps and they give nothing away.
fn lumpiness(point: Point) -> F64 {
  (x, y, z) = (point.x.abs(), point.y, point.z)
  broad = (5.1 * x + 2.3 * y).sin() * (4.7 * z - 3.1 * y + 1.0).sin()
  fine = (11.0 * y + 5.0 * z).sin() * (12.0 * x - 7.0 * z).cos()
  1.0 + lump_height * (0.6 * broad + 0.4 * fine)
}

fn stitch(rows: [List<Point>], room: Int) -> List<Facet> {
  var facets = List<Facet>()
  for i in 1..rows.size {
    for j in 1..rows[i].size {
      facets.push(facet([rows[i - 1][j - 1], rows[i - 1][j], rows[i][j], rows[i][j - 1]], room))
    }
  }

  facets
}

fn facet(corners: [Point; 4], room: Int) -> Facet {
  center = (corners[0] + corners[1] + corners[2] + corners[3]) / 4.0
  normal = (corners[2] - corners[0]).cross(corners[3] - corners[1]).normalize_or_zero()
  grain = (4375.85 * center.abs().dot(vec3(127.1, 311.7, 74.7)).sin()).floor_mod(1.0)
  Facet { room, corners, center, normal, grain }
}

// The facet as the eye sees it once it is turned and shifted, or none if it faces away.
pub fn Facet.seen(self, pose: Pose, shift: Point) -> Facet? {
  (center, normal) = (pose.rotate(@center) + shift, pose.rotate(@normal))
  if normal.dot(vec3(0.0, 0.0, camera.eye_distance) - center) <= 0.0 { return none }

  var corners = @corners
  for edit corner in corners { corner = camera.project(pose.rotate(corner) + shift) }
  Facet { ..self, corners, center: camera.project(center), normal }
}
