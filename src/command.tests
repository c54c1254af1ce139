import random
import ./sample { every_floor }
import ./shaft { floor_name }

test "floors can come in any order, case and spacing" {
  line = each("local G,3-5", " LOCAL 5-3 g ", "local 0, 3, 4, 5, 4")
  expect parse(line, 9) == :order(:add_shaft(:local, [0, 3, 4, 5]))
}

test "an order can name several shafts" {
  expect parse("serve a,b,a G 9", 9) == :order(:serve(["A", "B"], [0, 9]))
  expect parse("remove a c", 9) == :order(:remove(["A", "C"]))
}

test "a shaft that follows a comma and a space isn't taken for a floor" {
  expect parse("serve F, G G,8-9", 9) == :order(:serve(["F", "G"], [0, 8, 9]))
}

test "any shafts and floors read back, however the commas are spaced" (seed: u8) {
  var rng = random.new(seed)
  letters: List<Text> = ["A", "F", "G", "AA"]
  names = rng.sample(letters, rng.between(1, 4))
  floors = rng.sample(every_floor(9), rng.between(2, 5))
  comma = each(",", ", ", " ,", " , ")
  floor_list = floors.map(floor => floor_name(floor)).join(comma)

  expect parse("remove {names.join(comma)}", 9) == :order(:remove(names))
  expect parse("serve {names.join(comma)} {floor_list}", 9)
    == :order(:serve(names, floors.sorted()))
}

test "mistakes" {
  expect parse(each("", "dig"), 9) fails Mistake.unknown_verb
  expect parse(each("build 0", "build -1", "build 1 2"), 9) fails Mistake.usage(:build)
  expect parse(each("local G-", "local -3", "local 1-2-3"), 9) fails Mistake.not_a_floor
  expect parse(each("local 3", "local 3,3", "local ,"), 9) fails Mistake.too_few_stops
  expect parse(each("remove ,", "serve , G-4"), 9) fails Mistake.no_shafts
  expect parse("local G-99999999999", 9) fails Misfit.no_such_floor(99_999_999_999)
}
