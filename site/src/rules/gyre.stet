// Works out the shape of a circling sea, as a stream function: a height at each corner of the mesh,
// whose contour lines are the paths that the water takes. The steeper it is, the faster the water.
//
// This file only proposes heights. Keeping the water off the land is up to current.stet.
import ./grid { Point }
import ./land { Island, Land }
import ./mesh { corner_count, corners_across }

// The sea circles clockwise, round one eye or round two.
pub type Gyre = single | twin

// In tiles a second.
pub const open_water_speed = 2.2

const twin_offset = Point { x: 5.0 }

// The water slows down within about this distance of an eye.
const eye_radius = 2.0

// Overshooting each correction settles the sea in far fewer sweeps.
const overshoot = 1.85
const sweeps = 90

// An island's corners, and each pair of a corner on its coast and one in the water beside it.
data Outline { corners: List<Int> = [], shore: List<(Int, Int)> = [] }

// The heights of the flow that's closest to the open sea's, among those that are level over each
// island. Each island floats to the height at which the water pulls on it evenly.
pub fn Gyre.heights_around(self, land: Land) -> List<F64> {
  open = List.filled_by(corner_count, corner => @open_height(mesh.position(corner)))
  (water, outlines) = survey(land)

  var bends = List.filled(corner_count, 0.0)
  for outline in outlines {
    level = outline.corners.sum(corner => open[corner]) / F64(outline.corners.size)
    for corner in outline.corners { bends[corner] = level - open[corner] }
  }

  for _ in 0..sweeps {
    smooth_water(edit bends, water)
    for outline in outlines { float_island(edit bends, outline) }
  }

  List.filled_by(corner_count, corner => open[corner] + bends[corner])
}

fn Gyre.open_height(self, point: Point) -> F64 {
  offset = point - grid.middle
  radius = match self {
    :single => rounded_length(Point { x: offset.x * 0.86, y: offset.y * 1.14 })
    :twin =>
      (rounded_length(offset - twin_offset) * rounded_length(offset + twin_offset)).sqrt() * 1.25
  }

  radius * open_water_speed
}

fn rounded_length(offset: Point) -> F64 {
  (offset.x * offset.x + offset.y * offset.y + eye_radius * eye_radius).sqrt()
}

// Sorts the corners into open water and islands. Those on the edge of the sea never bend.
fn survey(land: Land) -> (List<Int>, List<Outline>) {
  islands = List.filled_by(corner_count, corner => mesh.island_at(land, corner))
  var water = List<Int>(), outlines = Map<Island, Outline>()
  for y in 1..mesh.rows {
    for x in 1..mesh.columns {
      corner = y * corners_across + x
      island = islands[corner] else {
        water.push(corner)
        continue
      }

      edit outline = outlines.get_or_insert(island, Outline {})
      outline.corners.push(corner)
      for next in [corner - 1, corner + 1, corner - corners_across, corner + corners_across] {
        if islands[next] is none { outline.shore.push((corner, next)) }
      }
    }
  }

  (water, outlines.values())
}

fn smooth_water(edit bends: List<F64>, water: [Int]) {
  for at in water {
    around = bends[at - 1] + bends[at + 1] + bends[at - corners_across] + bends[at + corners_across]
    bends[at] += (around / 4.0 - bends[at]) * overshoot
  }
}

fn float_island(edit bends: List<F64>, outline: Outline) {
  if outline.shore.is_empty() { return }
  pull =
    outline.shore.sum(((coast, water)) => bends[water] - bends[coast]) / F64(outline.shore.size)
  for corner in outline.corners { bends[corner] += pull * overshoot }
}
