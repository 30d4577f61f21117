// Presses lumps of clay together, drags them into streaks, and swirls them.
import random { Rng }
import vectors { vec2 }
import extra/perlin

import ./clay { Pigment }
import ./grid
import ./shapes { Point }
import ./slab { Slab }

const lump_columns = 6
const lump_rows = 4
const lump_size = 40.0

// A swirl turns the clay at its center by `angle`, and less and less out to its radius.
pub data Swirl { center: Point, radius: F64, angle: F64 }

pub fn Swirl.apply(self, point: Point) -> Point {
  offset = point - @center
  depth = 1.0 - offset.length_squared() / (@radius * @radius)
  if depth <= 0.0 { return point }
  angle = @angle * depth * depth
  @center + offset.rotate(vec2(angle.cos(), angle.sin()))
}

data Lump { center: Point, pigment: Pigment }

// `plenty` are shared out evenly. If there's a `scarce` pigment, it gets a single lump.
pub fn marble(edit rng: Rng, plenty: [Pigment], scarce: Pigment?, swirl_count: Int) -> Slab {
  lumps = lay_lumps(edit rng, plenty, scarce)
  var swirls = List<Swirl>()
  for i in 0..swirl_count { swirls.push(random_swirl(edit rng, i)) }

  grain = perlin.Noise { grid_spacing: 1.0, seed: rng.next(), octaves: 2 }

  // Each cell is traced back through the swirls and the streaks, to the lump that it came from.
  Slab.of(cell => {
    var point = grid.center_of(cell)
    for swirl in swirls { point = swirl.apply(point) }
    streak = grain.sample(point.x / 260.0, point.y / 19.0)
    nearest_pigment(lumps, point + vec2(streak * 68.0, streak * 10.0))
  })
}

fn lay_lumps(edit rng: Rng, plenty: [Pigment], scarce: Pigment?) -> List<Lump> {
  var pigments = List.filled_by(lump_columns * lump_rows, i => plenty[i % plenty.size])
  rng.shuffle(edit pigments)

  // The scarce lump goes in the middle, since one at the side might be swirled off the slab.
  if scarce is some(pigment) {
    pigments[rng.between(1, 2) * lump_columns + rng.between(2, 3)] = pigment
  }

  var lumps = List<Lump>()
  for i, pigment in pigments {
    corner = vec2(F64(i % lump_columns), F64(i / lump_columns))
    jitter = vec2(between(edit rng, 0.25, 0.75), between(edit rng, 0.25, 0.75))
    lumps.push(Lump { center: (corner + jitter) * lump_size, pigment })
  }

  lumps
}

// Swirls visit the slab's four quarters and its middle in turn, so that no part is left plain.
fn random_swirl(edit rng: Rng, index: Int) -> Swirl {
  (across, down) = [(0.2, 0.25), (0.8, 0.75), (0.8, 0.25), (0.2, 0.75), (0.5, 0.5)][index % 5]
  x = (across + between(edit rng, -0.14, 0.14)) * F64(grid.width)
  y = (down + between(edit rng, -0.18, 0.18)) * F64(grid.height)
  radius = between(edit rng, 65.0, 105.0)
  angle = between(edit rng, 1.0, 2.0)
  Swirl { center: vec2(x, y), radius, angle: if rng.chance(0.5) { angle } else { -angle } }
}

fn nearest_pigment(lumps: [Lump], point: Point) -> Pigment {
  nearest = lumps.min_by(lump => (lump.center - point).length_squared())
  nearest?.pigment else panic("a slab has lumps")
}

fn between(edit rng: Rng, low: F64, high: F64) -> F64 { low + (high - low) * rng.float() }
