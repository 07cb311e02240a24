import ../route { Ground }

// Red, green and blue, each from 0 to 255.
pub data Color { r: F64, g: F64, b: F64 }
pub Color is vector

pub const mud = rgb(0x96805f)
pub const wet_mud = rgb(0x54432f)
pub const shadow = rgb(0x241a10)
pub const sunlight = rgb(0xfff3d6)

// These match the variables in style.css.
pub const flag = rgb(0xf7a054)
pub const found = rgb(0xa5d98a)
pub const missed = rgb(0xff6a5c)

pub fn of_ground(ground: Ground) -> Color {
  rgb(if ground == :rich { 0xecc05a } else { 0x7cc0cf })
}

pub fn rgb(hex: Int) -> Color {
  Color { r: F64((hex >> 16) & 255), g: F64((hex >> 8) & 255), b: F64(hex & 255) }
}

pub fn Color.toward(self, other: Color, share: F64) -> Color { self + (other - self) * share }

pub fn Color.css(self, alpha: F64 = 1.0) -> Text {
  "rgb({@r.round()} {@g.round()} {@b.round()} / {alpha})"
}

// Picks from a palette by a number that's at least 0 and less than 1.
pub fn pick(palette: [Int], tint: F64) -> Color {
  rgb(palette[(tint * F64(palette.size)).to_int_clamped(0, palette.size - 1)])
}
