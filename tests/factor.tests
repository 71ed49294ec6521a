import tukey { FenceFactor }

test "a factor is read from text" {
  expect FenceFactor.read("1.05") == 1.05
  expect FenceFactor.read("1.5") == 1.5
  expect FenceFactor.read("3") == 3
  expect FenceFactor.read("1.00") == 1
  expect FenceFactor.read("92233720368547758.07") == FenceFactor.units(Int.max_value())
}

test "text that isn't an allowed factor gives none" {
  expect FenceFactor.read(each("0.99", "-3", "1.005", "92233720368547758.08", "three", "")) is none
}

test "a factor goes by its value, however that's spelled, and is never rounded" {
  expect FenceFactor.read(each("1.050", "+1.05", "01.05", "105e-2")) == 1.05
  expect FenceFactor.read(each("0.999", "1.0500000000000000000001", "1e17", "1e999")) is none
  expect FenceFactor.read(each(" 1.05", "1.05\n", "1,05", "21/20", "infinite", ".")) is none
}

test "any factor that's printed reads back as the same factor" (factor: FenceFactor) {
  expect FenceFactor.read("{factor}") == factor
}
