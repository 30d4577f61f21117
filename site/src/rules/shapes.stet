// The outlines of the cutters.
import json { Json }
import vectors { Vec2, vec2 }

pub type Point = Vec2<F64>

// A sketch is a shape's corners, at any size. `rounding` is how much of each corner is taken off.
// The dimples are poked into a finished piece, mostly as eyes, and take no clay out of it.
pub table Shape | rounding: F64 | sketch: Str      | dimple_sketch: Str {
  star          | 6.0           | star_sketch      | ""
  moon          | 11.0          | moon_sketch      | ""
  cat           | 13.0          | cat_sketch       | "31,54 69,54 50,67"
  fish          | 13.0          | fish_sketch      | "20,45"
  rabbit        | 11.0          | rabbit_sketch    | "19,44"
  duck          | 13.0          | duck_sketch      | "30,18"
  turtle        | 11.0          | turtle_sketch    | "50,38 37,53 63,53 50,68"
  elephant      | 8.0           | elephant_sketch  | "22,30"
  whale         | 13.0          | whale_sketch     | "21,56"
  butterfly     | 13.0          | butterfly_sketch | "20,24 80,24 27,71 73,71"
}

Shape is Json

const star_sketch = "50,0 65,30 98,35 74,58 79,90 50,75 21,90 26,58 2,35 35,30"
const moon_sketch = """
  68,2 48,-1 27,5 10,19 0,39 0,61 10,81 27,95 48,101 69,97 86,85 96,68
  82,72 66,70 53,62 45,49 44,34 50,19 58,9
  """
const cat_sketch = """
  8,0 16,1 37,20 50,18 63,20 84,1 92,0 92,38 99,54 97,73 80,90 50,96 20,90 3,73 1,54 8,38
  """
const fish_sketch = """
  0,50 10,33 28,22 38,20 48,7 62,9 60,25 77,42 94,24 103,25 95,50 103,75 94,76 77,58 62,72
  60,85 48,85 43,79 26,77 10,67
  """
const rabbit_sketch = """
  2,50 8,38 19,31 14,14 17,0 26,3 32,24 38,6 48,1 50,14 41,34 46,44 62,42 79,49 87,63 88,71
  97,69 103,78 97,88 86,86 80,97 50,98 18,98 16,90 27,86 22,74 22,62 9,59
  """
const duck_sketch = """
  -2,26 14,21 19,7 33,1 48,8 52,23 46,39 60,44 80,41 97,27 102,48 94,73 74,88 40,89 17,80
  10,62 17,47 23,40 16,35 1,34
  """
const turtle_sketch = """
  50,-4 60,1 62,13 59,20 69,25 82,15 97,22 96,32 80,41 82,55 78,69 89,80 86,92 76,91 67,82
  56,87 50,101 44,87 33,82 24,91 14,92 11,80 22,69 18,55 20,41 4,32 3,22 18,15 31,25 41,20
  38,13 40,1
  """
const elephant_sketch = """
  12,22 26,10 42,11 50,18 72,14 92,22 101,40 98,60 98,86 80,86 78,66 58,67 57,86 39,86 38,58
  28,52 21,50 19,62 18,76 7,82 -4,76 -3,67 5,69 7,58 6,38
  """
const whale_sketch = """
  0,52 6,34 24,25 45,28 60,42 72,50 79,44 79,35 66,27 63,13 76,15 85,23 94,14 107,12 104,27
  93,35 94,54 84,73 62,84 52,84 52,94 42,92 35,84 14,80 2,69
  """
const butterfly_sketch = """
  50,16 55,18 57,28 70,10 92,3 102,14 97,38 80,51 92,62 91,82 75,92 62,83 56,70 54,84 46,84
  44,70 38,83 25,92 9,82 8,62 20,51 3,38 -2,14 8,3 30,10 43,28 45,18
  """

// Every cutter holds about this many cells, so no order is easier for its size.
pub const cutter_area = 1900.0

data Form { outline: List<Point>, dimples: List<Point> }

const forms: List<Form> = Shape.all.map(form_of)

// The outline in cells, clockwise around the point that the cutter turns on.
pub fn Shape.outline(self) -> [Point] { forms[Int(self)].outline }
pub fn Shape.dimples(self) -> [Point] { forms[Int(self)].dimples }

// How far the outline's farthest point is from the center.
pub fn Shape.radius(self) -> F64 { @outline().map(it => it.length()).max() else 0.0 }

// A cutter is turned by a ring around it, which just clears its farthest point.
pub fn Shape.ring_radius(self) -> F64 { @radius() + 6.0 }

// Puts a sketch's center of mass at the origin, and scales it to a cutter's area.
fn form_of(shape: Shape) -> Form {
  drawn = rounded(points_of(shape.sketch), shape.rounding)
  outline = if area(drawn) < 0.0 { drawn.reversed() } else { drawn }
  center = center_of_mass(outline)
  scale = (cutter_area / area(outline)).sqrt()
  Form {
    outline: outline.map(point => (point - center) * scale),
    dimples: points_of(shape.dimple_sketch).map(point => (point - center) * scale),
  }
}

fn points_of(sketch: Str) -> List<Point> {
  sketch.words().list().map(pair => {
    (x, some(y)) = pair.cut(',') else panic("a point has two numbers")
    vec2(to_number(x), to_number(y))
  })
}

fn to_number(text: Str) -> F64 { text.to_float() else panic("a point is made of numbers") }

// Swaps each corner for a short curve, which begins and ends at most halfway along an edge.
fn rounded(corners: [Point], rounding: F64) -> List<Point> {
  var points = List<Point>()
  for i, before in corners {
    (corner, after) = (corners[(i + 1) % corners.size], corners[(i + 2) % corners.size])
    start = corner.mix(before, min(0.5, rounding / (before - corner).length()))
    end = corner.mix(after, min(0.5, rounding / (after - corner).length()))
    for t in [0.05, 0.275, 0.5, 0.725, 0.95] {
      points.push(start.mix(corner, t).mix(corner.mix(end, t), t))
    }
  }

  points
}

// It's negative if the points go counterclockwise.
fn area(points: [Point]) -> F64 {
  var doubled = 0.0
  for i, from in points { doubled += from.cross(points[(i + 1) % points.size]) }
  doubled / 2.0
}

fn center_of_mass(points: [Point]) -> Point {
  var moment = vec2(0.0, 0.0)
  for i, from in points {
    to = points[(i + 1) % points.size]
    moment += (from + to) * from.cross(to)
  }

  moment / (6.0 * area(points))
}
