// A program that uses the package. It ranks some parcels by how typical their size and weight are.
// The kite is neither the longest nor the lightest, but it's far too light for its length.
// It then screens the next day's parcels against the same plot, and picks a few to recheck.

import tukey { Bagplot, Point, Spot }

data Parcel { name: Text, centimeters: Int, grams: Int }

const parcels: List<Parcel> = [
  Parcel { name: "mug", centimeters: 12, grams: 400 },
  Parcel { name: "book", centimeters: 24, grams: 1100 },
  Parcel { name: "clock", centimeters: 30, grams: 1300 },
  Parcel { name: "boots", centimeters: 35, grams: 1750 },
  Parcel { name: "kettle", centimeters: 36, grams: 1700 },
  Parcel { name: "pan", centimeters: 44, grams: 2000 },
  Parcel { name: "drill", centimeters: 45, grams: 2200 },
  Parcel { name: "lamp", centimeters: 52, grams: 2600 },
  Parcel { name: "tent", centimeters: 60, grams: 2900 },
  Parcel { name: "kite", centimeters: 75, grams: 500 },
  Parcel { name: "stool", centimeters: 80, grams: 4100 },
]

const arrivals: List<Parcel> = [
  Parcel { name: "vase", centimeters: 40, grams: 1900 },
  Parcel { name: "anvil", centimeters: 25, grams: 9000 },
]

const rechecks = 3

fn Parcel.point(self) -> Point { Point(@centimeters, @grams) }

fn screen(plot: Bagplot, parcel: Parcel) {
  point = parcel.point()
  verdict = if plot.is_outlier(point) { "an outlier" } else { "ordinary" }
  distance = plot.distance(point).to_float().to_fixed(2)
  Console.print(
    "new: {parcel.name} is {verdict}, at distance {distance} and depth {plot.depth(point)}"
  )
}

// Returns corners as an SVG polygon takes them.
fn drawn(corners: [Spot]) -> Text {
  corners
    .map(corner => {
      (x, y) = corner.to_floats()
      "{x.to_fixed(1)},{y.to_fixed(1)}"
    })
    .join(" ")
}

fn main() {
  points = parcels.map(parcel => parcel.point())
  for at, depth in tukey.depths(points) {
    Console.print("{parcels[at].name.pad_end(6)} depth {depth.count}, shown by {depth.witness}")
  }

  plot = tukey.bagplot(points) else panic("there are parcels")
  (centimeters, grams) = plot.center.to_floats()
  center_depth = tukey.depth_at(points, plot.center).count
  Console.print(
    "center: {centimeters.to_fixed(1)} cm and {grams.to_fixed(0)} g, at depth {center_depth}"
  )
  Console.print("inner half: level {plot.bag.level}, with corners {plot.bag.corners()}")
  for at in plot.outliers { Console.print("outlier: {parcels[at].name}") }

  distances = plot.distances(points)
  for at in plot.ranking(points).first_items(3) {
    Console.print("far out: {parcels[at].name}, at distance {distances[at]}")
  }

  for parcel in arrivals { screen(plot, parcel) }
  Console.print("loop: {drawn(plot.loop().corners())}")
  Console.print("fence: {drawn(plot.fence.corners())}")

  tighter = tukey.bagplot_with_outliers(points, rechecks) else panic("there are parcels")
  names = tighter.outliers.map(at => parcels[at].name).join(", ")
  Console.print("recheck: {names}, at fence factor {tighter.fence_factor}")
}
