// A ramp is a run of five shades. A drawing only says which shade each pixel is, so any ramp can
// color any drawing.
import colors { Color }
import json { Json }

pub const shade_count = 5

// 1 is the darkest.
pub type Shade = Int where 1 <= it <= shade_count

pub type Ramp { pub name: Text, pub readonly shades: List<Color> }
  claim @shades.size == shade_count
  claim every i in 1..@shades.size { brightness(@shades[i - 1]) <= brightness(@shades[i]) }

pub Ramp is Json

// A color's luma, by the weights of Rec. 601.
pub fn brightness(color: Color) -> Int {
  299 * Int(color.red()) + 587 * Int(color.green()) + 114 * Int(color.blue())
}

// The shades can be given in any order.
pub fn Ramp.new(name: Str, shades: [Color]) -> Ramp {
  require shades.size == shade_count
  claim is_permutation(result.shades, shades)

  Ramp { name, shades: shades.sorted_by(brightness) }
}

// Builds a ramp around a middle shade, as pixel artists do: shadows lean blue, and lights yellow.
pub fn Ramp.around(name: Str, middle: Color) -> Ramp {
  (shadow, light) = (colors.rgb(20, 12, 44), colors.rgb(255, 250, 214))
  darker = [mix(middle, shadow, 0.75), mix(middle, shadow, 0.35)]
  lighter = [mix(middle, light, 0.35), mix(middle, light, 0.75)]
  Ramp(name, darker + [middle] + lighter)
}

fn mix(from: Color, to: Color, amount: F64) -> Color {
  (l1, a1, b1) = from.to_oklab()
  (l2, a2, b2) = to.to_oklab()
  colors.oklab(l1 + (l2 - l1) * amount, a1 + (a2 - a1) * amount, b1 + (b2 - b1) * amount)
}

pub fn Ramp.color(self, shade: Shade) -> Color { @shades[shade - 1] }

// Replaces one shade. The new color goes wherever its brightness puts it.
pub fn Ramp.with_shade(self, shade: Shade, color: Color) -> Ramp {
  var shades = copy @shades
  shades[shade - 1] = color
  Ramp(@name, shades)
}
