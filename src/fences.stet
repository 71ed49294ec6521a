// The bag, enlarged about the center. All that's beyond it is an outlier.

import big { Integer }
import ./division { divide_rounding_up }
import ./exact { Place }
import ./factors { FenceFactor, units_in_one }
import ./grid { Point }
import ./levels { region_has_lines }
import ./loops { Loop, surrounds }
import ./measure { Ruler }
import ./plane { HalfPlane, Spot }
import ./ratios { Ratio }
import ./scaling { enlarged, enlarging_keeps_region, enlarging_undoes_pulling, reaches }

// It's convex and includes its boundary. It's a segment or one spot if the bag is.
pub type Fence {
  // This has the bag and the center.
  internal readonly ruler: Ruler,
  internal readonly factor: FenceFactor,
  sides: List<Side>,
}
  claim @ruler.bag.has_sides(@sides.map(side => side.of_bag))
  claim every side in @sides { side.is_rounded(@ruler.center, @factor) }

// One of the bag's sides, and the fence's that's made from it. The exact one would have as many
// digits as the center, which can be thousands, so its c is rounded up to a whole number. That's
// exact for points, but leaves out a sliver of the spots between them.
data Side { of_bag: HalfPlane, rounded: HalfPlane }

// The definition of an outlier: the bag doesn't reach it, once that's enlarged by the factor.
internal spec fn is_beyond(ruler: Ruler, factor: FenceFactor, place: Place) -> Bool {
  not reaches(ruler.bag, ruler.center.place(), factor.ratio(), place)
}

// What `contains` and `contains_spot` return, for claims to use.
pub spec fn Fence.holds_point(self, point: Point) -> Bool { @includes(point.place()) }
pub spec fn Fence.holds(self, spot: Spot) -> Bool { @includes(spot.place()) }

internal spec fn Fence.includes(self, place: Place) -> Bool {
  not is_beyond(@ruler, @factor, place)
}

// Whether these are the bag's corners, in the same order, each moved outward.
pub spec fn Fence.has_outline(self, corners: [Spot]) -> Bool {
  any inner: List<Spot> {
    @ruler.bag.has_outline(inner) and corners.size == inner.size and every at, corner in corners {
      corner.place()
        .is_at(inner[at].place().pulled(@ruler.center.place(), @factor.ratio().inverse()))
    }
  }
}

internal fn Fence.new(take ruler: Ruler, factor: FenceFactor) -> Fence {
  claim identical(result.ruler, old ruler) and result.factor == factor

  sides = ruler.sides.map(side => Side(side, ruler.center, factor))
  Fence { ruler, factor, sides }
}

fn Side.new(of_bag: HalfPlane, center: Spot, factor: FenceFactor) -> Side {
  claim identical(result.of_bag, of_bag) and result.is_rounded(center, factor)

  (bound, scale) = enlarged_bound(of_bag, center, factor)
  Side { of_bag, rounded: of_bag.with_bound(divide_rounding_up(bound, scale)) }
}

pub fn Fence.contains(self, point: Point) -> Bool {
  claim terminates
  claim result == @holds_point(point)

  proof enlarging_keeps_region(@ruler.bag, @ruler.center.place(), @factor.ratio(), point.place())
  prove every side in @sides {
    side.rounded.inequality().holds(point) == @side_includes(side, point.place())
  } by {
    rounding_leaves_sliver(side, @ruler.center, @factor, point.place())
  }

  // The bag is inside the fence, and is much quicker to test.
  @ruler.bag.contains(point) or @sides.all(side => side.rounded.contains(point))
}

pub fn Fence.contains_spot(self, spot: Spot) -> Bool {
  claim terminates
  claim result == @holds(spot)

  @sides.all(side => @side_contains(side, spot))
}

// Only a spot in the side's sliver pays for the center's digits.
fn Fence.side_contains(self, side: Side, spot: Spot) -> Bool {
  proved require side.is_rounded(@ruler.center, @factor)
  claim result == @side_includes(side, spot.place())

  proof rounding_leaves_sliver(side, @ruler.center, @factor, spot.place())
  margin = side.rounded.margin(spot)
  if margin.sign() >= 0 { return true }
  if margin.add(spot.denominator).sign() <= 0 { return false }

  (bound, scale) = enlarged_bound(side.of_bag, @ruler.center, @factor)
  side.of_bag.dot(spot).mul(scale).compare(bound.mul(spot.denominator)) >= 0
}

// Returns the half-plane's c once it's enlarged about the center, as a numerator and a denominator.
fn enlarged_bound(half: HalfPlane, center: Spot, factor: FenceFactor) -> (Integer, Integer) {
  claim result.0.value() == exact_bound(half, center, factor)
  claim result.1.value() == units_in_one * center.denominator.value()

  growth = factor.units - units_in_one
  (
    half.c.mul_int(factor.units).mul(center.denominator).sub(half.dot(center).mul_int(growth)),
    center.denominator.mul_int(units_in_one),
  )
}

// Returns the outline, just as a Region's `corners` does. It may reach beyond the range of Int.
pub fn Fence.corners(self) -> List<Spot> {
  claim terminates
  claim @has_outline(result)

  @ruler.bag.corners().map(corner => corner.scaled(@ruler.center, @factor.units, units_in_one))
}

// The claims above are written in terms of these definitions, which are never compiled.

// Whether the place is inside the side, as it would be without rounding.
spec fn Fence.side_includes(self, side: Side, place: Place) -> Bool {
  side.of_bag.inequality().includes(place.pulled(@ruler.center.place(), @factor.ratio()))
}

spec fn exact_bound(half: HalfPlane, center: Spot, factor: FenceFactor) -> Int {
  Place { x, y, scale } = center.place()
  Ratio { top, bottom } = factor.ratio()
  half.c.value() * top * scale - (half.a.value() * x + half.b.value() * y) * (top - bottom)
}

// Whether `rounded` is the bag's side, enlarged about the center, with its c rounded up.
spec fn Side.is_rounded(self, center: Spot, factor: FenceFactor) -> Bool {
  opaque

  (c, scale) = (@rounded.c.value(), units_in_one * center.denominator.value())
  @rounded.inequality().boundary() == @of_bag.inequality().boundary()
    and (c - 1) * scale < exact_bound(@of_bag, center, factor) <= c * scale
}

// At a point the margin is whole and the scale is 1, so no point is in the sliver.
proof fn rounding_leaves_sliver(side: Side, center: Spot, factor: FenceFactor, place: Place) {
  require side.is_rounded(center, factor)

  spec along = side.of_bag.a.value() * place.x + side.of_bag.b.value() * place.y
  spec scale = units_in_one * center.place().scale
  spec bound = exact_bound(side.of_bag, center, factor)
  spec inside = side.of_bag.inequality().margin(place.pulled(center.place(), factor.ratio()))
  spec roughly = side.rounded.inequality().margin(place)

  claim inside == along * scale - bound * place.scale
  claim if roughly >= 0 { inside >= 0 }
  claim if roughly + place.scale <= 0 { inside < 0 }

  excess = side.rounded.c.value() * scale - bound
  prove 0 <= excess < scale
  prove inside == along * scale - bound * place.scale
  prove inside == roughly * scale + excess * place.scale
}

// Each of the fence's sides is a half-plane that includes the bag and the points, and so their
// hull.
internal proof fn loop_is_between(hull: Loop, fence: Fence, points: [Point], place: Place) {
  spec bag = fence.ruler.bag

  require hull.is_hull_of(bag, points)
  require every point in points { fence.holds_point(point) }

  claim if bag.includes(place) { hull.includes(place) }
  claim if hull.includes(place) { fence.includes(place) }

  (center, factor) = (fence.ruler.center.place(), fence.factor.ratio())
  region_has_lines(bag)
  prove every inner: Place {
    if bag.includes(inner) { fence.includes(inner) }
  } by {
    enlarging_keeps_region(bag, center, factor, inner)
  }

  prove every line in bag.lines() {
    if hull.includes(place) { line.includes(place.pulled(center, factor)) }
  } by {
    enlarging_undoes_pulling(line, center, factor)
    prove surrounds(enlarged(line, center, factor), bag, points)
  }
}
