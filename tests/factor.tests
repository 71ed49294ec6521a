import tukey { FenceFactor }

test "a factor is read from text" {
  expect FenceFactor.read("1.05") == 1.05
  expect FenceFactor.read("1.5") == 1.5
  expect FenceFactor.read("3") == 3
  expect FenceFactor.read("1.00") == 1
  expect FenceFactor.read("92233720368547758.07") == FenceFactor.units(Int.max_value())
}

test "text that isn't an allowed factor gives none" {
  expect FenceFactor.read(each("0.99", "-3", "1.005", "92233720368547758.08", "three", "")) is none
}
