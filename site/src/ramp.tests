fn gray(level: u8) -> Color { colors.rgb(level, level, level) }

const grays = Ramp("Gray", [gray(200), gray(0), gray(100), gray(250), gray(50)])

test "a ramp puts its shades in order" {
  expect grays.shades == [gray(0), gray(50), gray(100), gray(200), gray(250)]
  expect grays.color(1) == gray(0) and grays.color(5) == gray(250)
}

test "pure blue is darker than red, and red than green" {
  (red, green, blue) = (colors.rgb(255, 0, 0), colors.rgb(0, 255, 0), colors.rgb(0, 0, 255))
  expect brightness(blue) < brightness(red) < brightness(green)
}

test "a shade that's made lighter than its neighbors moves past them" {
  expect grays.with_shade(1, gray(150)).shades == [50, 100, 150, 200, 250].map(n => gray(u8(n)))
}

test "a ramp that's built around a color has it in the middle" {
  leaf = colors.rgb(46, 158, 79)
  ramp = Ramp.around("Leaf", leaf)
  expect ramp.color(3) == leaf
  expect Set.of(ramp.shades.map(brightness)).size == shade_count
}

test "a saved ramp that's out of order isn't read" {
  saved = json.encode(grays)
  expect json.try_decode<Ramp>(saved) == grays
  expect json.try_decode<Ramp>(saved.replace("#000000", "#ffffff")) is none
}
