// The dyes that the picture is printed in.
pub data Dye { red: F64, green: F64, blue: F64 }

fn dye(hex: Int) -> Dye {
  Dye { red: F64(hex >> 16), green: F64((hex >> 8) & 255), blue: F64(hex & 255) }
}

pub const midnight = dye(0x0e0f38)
pub const indigo = dye(0x1d2472)
pub const woad = dye(0x3547a8)
pub const sky = dye(0xa5c4ff)
pub const ash = dye(0x626b96)
pub const marigold = dye(0xffb012)
pub const cream = dye(0xfff4dc)
pub const chili = dye(0xff2e1c)
pub const hibiscus = dye(0xd81e5b)
pub const plum = dye(0x3d0a2e)
pub const lime = dye(0x5ee08a)
pub const water = dye(0x4fc8ff)

pub fn Dye.mix(self, other: Dye, share: F64) -> Dye {
  Dye {
    red: @red + (other.red - @red) * share,
    green: @green + (other.green - @green) * share,
    blue: @blue + (other.blue - @blue) * share,
  }
}

pub fn Dye.css(self, opacity: F64 = 1.0) -> Text {
  "rgb({@red.to_fixed(0)} {@green.to_fixed(0)} {@blue.to_fixed(0)} / {opacity.to_fixed(2)})"
}

expect dye(0x102030).mix(dye(0x506070), 0.25).css(opacity: 0.5) == "rgb(32 48 64 / 0.50)"
