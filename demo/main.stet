// A program that uses the package. It ranks some parcels by how typical their size and weight are.
// The kite is neither the longest nor the lightest, but it's far too light for its length.

import tukey { Point }

data Parcel { name: Text, centimeters: Int, grams: Int }

const parcels: List<Parcel> = [
  Parcel { name: "mug", centimeters: 12, grams: 400 },
  Parcel { name: "book", centimeters: 24, grams: 1100 },
  Parcel { name: "clock", centimeters: 30, grams: 1300 },
  Parcel { name: "boots", centimeters: 35, grams: 1750 },
  Parcel { name: "kettle", centimeters: 36, grams: 1700 },
  Parcel { name: "pan", centimeters: 44, grams: 2000 },
  Parcel { name: "drill", centimeters: 45, grams: 2200 },
  Parcel { name: "lamp", centimeters: 52, grams: 2600 },
  Parcel { name: "tent", centimeters: 60, grams: 2900 },
  Parcel { name: "kite", centimeters: 75, grams: 500 },
  Parcel { name: "stool", centimeters: 80, grams: 4100 },
]

fn main() {
  points = parcels.map(parcel => Point(parcel.centimeters, parcel.grams))
  for at, depth in tukey.depths(points) {
    Console.print("{parcels[at].name.pad_end(6)} depth {depth.count}, shown by {depth.witness}")
  }

  plot = tukey.bagplot(points) else panic("there are parcels")
  (centimeters, grams) = plot.center.to_floats()
  center_depth = tukey.depth_at(points, plot.center).count
  Console.print(
    "center: {centimeters.to_fixed(1)} cm and {grams.to_fixed(0)} g, at depth {center_depth}"
  )
  Console.print("inner half: level {plot.bag.level}, with corners {plot.bag.corners()}")
  for at in plot.outliers { Console.print("outlier: {parcels[at].name}") }
}
