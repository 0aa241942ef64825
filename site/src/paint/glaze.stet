// The color for each direction that someone can face.
import /site/src/rules/spin { Angle, full_turn }

pub data Color { red: u8, green: u8, blue: u8 }

pub fn Color.css(self) -> Text { "rgb({@red} {@green} {@blue})" }

// No two tiles come out of the kiln quite alike, so each glaze has a few shades.
pub const shade_count = 4
const hue_count = 360

const glazes = List.filled_by(hue_count * shade_count, index => {
  fired(F64(index / shade_count), darker_by: F64(index % shade_count) * 0.008)
})

pub fn tile(facing: Angle, shade: Int) -> Color {
  glazes[facing / (full_turn / hue_count) * shade_count + shade]
}

// Yellows are lighter than blues, as they are in real enamel. That also sets near hues further
// apart.
pub fn fired(degrees: F64, darker_by: F64 = 0.0) -> Color {
  hue = (degrees + 170.0).to_radians()
  lightness = 0.84 + 0.075 * (hue - 100.0.to_radians()).cos() - darker_by
  from_oklab(lightness, 0.09 * hue.cos(), 0.09 * hue.sin())
}

// This is Björn Ottosson's conversion, whose l, m and s are the eye's three kinds of cone.
fn from_oklab(lightness: F64, a: F64, b: F64) -> Color {
  l = (lightness + 0.3963377774 * a + 0.2158037573 * b).powi(3)
  m = (lightness - 0.1055613458 * a - 0.0638541728 * b).powi(3)
  s = (lightness - 0.0894841775 * a - 1.291485548 * b).powi(3)
  Color {
    red: channel(4.0767416621 * l - 3.3077115913 * m + 0.2309699292 * s),
    green: channel(-1.2684380046 * l + 2.6097574011 * m - 0.3413193965 * s),
    blue: channel(-0.0041960863 * l - 0.7034186147 * m + 1.707614701 * s),
  }
}

fn channel(light: F64) -> u8 {
  encoded = if light <= 0.0031308 { 12.92 * light } else { 1.055 * light.pow(1.0 / 2.4) - 0.055 }
  u8((encoded * 255.0).round().to_int_clamped(0, 255))
}

expect from_oklab(0.62796, 0.22486, 0.12585) == Color { red: 255, green: 0, blue: 0 }
