// Paints casts on a canvas, one facet at a time from the back to the front.
import browser
import vectors { Vec2, vec3 }

import ./camera
import ./framing { Frame }
import ./plaster { Facet }
import ./staging { Cast, Color }

const toward_lamp = vec3(-0.45, 0.7, 0.55)

// Each facet is drawn this many pixels too large, or the background would show in the seams.
const overlap = 0.8

type Patch { corners: List<Vec2<F64>>, depth: F64, color: Color }

// `meshes` has the surface of each of `casts`.
pub fn paint(pen: CanvasRenderingContext2D, frame: Frame, casts: [Cast], meshes: [List<Facet>]) {
  var patches = List<Patch>()
  for i, cast in casts {
    paint_twine(pen, frame, cast)
    patches.append(patches_of(cast, meshes[i], frame))
  }

  patches.sort_by(patch => patch.depth)
  for patch in patches { paint_patch(pen, patch) }
}

fn patches_of(cast: Cast, mesh: [Facet], frame: Frame) -> List<Patch> {
  (origin, scale) = (frame.origin_of(cast), frame.scale_for(cast))
  mesh.filter_map(facet => {
    seen = try facet.seen(cast.pose, cast.shift)
    center = framing.pixel_of(seen.center, origin, scale)
    corners = seen.corners.map(corner => {
      pixel = framing.pixel_of(corner, origin, scale)
      pixel + (pixel - center).normalize_or_zero() * overlap
    })

    Patch { corners, depth: seen.center.z, color: shaded(cast.colors[seen.room], light_on(seen)) }
  })
}

// Edges are darker, to part a room from the one behind it, and so is whatever is further away.
fn light_on(facet: Facet) -> F64 {
  facing = (facet.normal.dot(toward_lamp) + 1.0) / 2.0
  edge = 0.78 + 0.22 * max(facet.normal.z, 0.0).sqrt()
  nearness = 0.92 + 0.09 * facet.center.z
  min((0.31 + 0.73 * facing) * edge * nearness + 0.02 * facet.grain, 1.0)
}

// Blue fades fastest, as if the shadows were lit by the earth around them.
fn shaded(color: Color, light: F64) -> Color {
  color.times(vec3(1.0, 0.82 + 0.18 * light, 0.66 + 0.34 * light)) * light
}

fn paint_patch(pen: CanvasRenderingContext2D, patch: Patch) {
  pen.fill_style = "#{hex(patch.color.x)}{hex(patch.color.y)}{hex(patch.color.z)}"
  pen.begin_path()
  for corner in patch.corners { pen.line_to(corner.x, corner.y) }
  pen.fill()
}

fn hex(channel: F64) -> Text { channel.to_int_clamped(0, 255).hex(2) }

// The twine is tied to the room that's nearest the middle, and passes behind all the others.
fn paint_twine(pen: CanvasRenderingContext2D, frame: Frame, cast: Cast) {
  rooms = cast.burrow.rooms
  distances = rooms.map(room => (camera.point_of(room) - camera.middle(rooms)).length())
  nearest =
    distances.find_where(distance => distance == distances.min()) else panic("a burrow has rooms")
  knot = frame.room_spots(cast)[nearest]
  pen.stroke_style = "#8a6d47"
  pen.line_width = 1.5
  pen.begin_path()
  pen.move_to(knot.x, frame.ground())
  pen.line_to(knot.x, knot.y)
  pen.stroke()
}
