// The scatters that the bench, the checks and the tests share. A size always counts all the items.

import big { Integer }
import math { tau }
import random
import tukey { Point, Spot }

pub type Shape =
  | cloud
  | timestamps
  | whole_range
  | square
  | grid
  | coarse_grid
  | percentages
  | rounded_normal
  | line
  | parabola
  | circle
  | filled_circle
  | compass
  | rings
  | uneven_rings
  | sheared_rings

// Only the shapes that are made of circles use the radius.
pub fn Shape.scatter(self, size: Size, radius: F64, edit rng: random.Rng) -> List<Point> {
  (outer, inner) = halves(size)
  match self {
    :cloud => cloud(size, edit rng)
    :timestamps => List.filled_by(
      size,
      _ => Point(1_800_000_000_000_000_000 + bell(edit rng, 1 << 55), bell(edit rng, 10_000)),
    )
    :whole_range => List.filled_by(
      size,
      _ => Point(bell(edit rng, Int.max_value()), bell(edit rng, Int.max_value())),
    )
    :square => List.filled_by(size, _ => Point(rng.below(1_000_000), rng.below(1_000_000)))
    :grid => grid(size)
    :coarse_grid => List.filled_by(size, _ => Point(bell(edit rng, 15), bell(edit rng, 15)))
    :percentages => List.filled_by(size, _ => Point(rng.below(100), rng.below(100)))
    :rounded_normal => List.filled_by(
      size,
      _ => on_circle(tau * rng.float(), 15.0 * (-2.0 * (1.0 - rng.float()).ln()).sqrt()),
    )
    :line => List.filled_by(size, at => Point(3 * at, -2 * at))
    :parabola => parabola(size)
    :circle => circle(size, radius)
    :filled_circle => circle(outer, radius)
      + List.filled_by(inner, _ => on_circle(tau * rng.float(), radius * rng.float()))
    :compass => List.filled_by(size, _ => on_circle(tau * F64(rng.below(720)) / 720.0, radius))
    :rings => rings(size, radius)
    :uneven_rings => circle(outer, radius) + List.filled_by(
      inner,
      at => on_circle(tau * (F64(at) + rng.float() / 9.0) / F64(inner), 0.3 * radius),
    )
    :sheared_rings => rings(size, radius).map(point => Point(point.x + point.y, point.y + 12_345))
  }
}

pub fn cloud(size: Size, edit rng: random.Rng) -> List<Point> {
  List.filled_by(size, _ => Point(bell(edit rng, 1_000_000), bell(edit rng, 1_000_000)))
}

// Fills a square from (0, 0), one column at a time.
pub fn grid(size: Size) -> List<Point> {
  side = size.isqrt()
  List.filled_by(size, at => Point(at / side, at % side))
}

pub fn parabola(size: Size) -> List<Point> { List.filled_by(size, x => Point(x, x * x)) }

// Evenly spaced points give the regions very many corners. An odd number of them gives the deepest
// region a corner for each item, and so a very long center.
pub fn circle(size: Size, radius: F64) -> List<Point> {
  List.filled_by(size, at => on_circle(tau * F64(at) / F64(size), radius))
}

// Two circles that each have half of the items. `inner_scale` is the ratio of their radii.
pub fn rings(size: Size, radius: F64, inner_scale: F64 = 0.6) -> List<Point> {
  (outer, inner) = halves(size)
  circle(outer, radius) + circle(inner, inner_scale * radius)
}

// Returns readings to screen, each of which is less than 1 from some item on both axes.
pub fn readings_near(points: [Point], count: Size, edit rng: random.Rng) -> List<Spot> {
  List.filled_by(count, _ => {
    item = points[rng.below(points.size)]
    Spot.from_big(nudged(item.x, edit rng), nudged(item.y, edit rng), Integer.from_int(7))
  })
}

// Returns the coordinate in sevenths, moved a little.
fn nudged(coordinate: Int, edit rng: random.Rng) -> Integer {
  Integer.from_int(coordinate).mul_int(7).add_int(bell(edit rng, 7))
}

fn halves(size: Size) -> (Size, Size) { (size - size / 2, size / 2) }

fn bell(edit rng: random.Rng, reach: Int) -> Int { rng.below(reach) - rng.below(reach) }

fn on_circle(angle: F64, radius: F64) -> Point {
  Point(rounded(radius * angle.cos()), rounded(radius * angle.sin()))
}

fn rounded(x: F64) -> Int { x.round().to_int() else panic("the radius fits in an Int") }
