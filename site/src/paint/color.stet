// Each part runs from 0 to 1, though light can be brighter than that.
pub data Color { red: F64, green: F64, blue: F64 }
pub Color is vector

pub fn hex(code: Int) -> Color {
  Color { red: F64(code >> 16), green: F64((code >> 8) & 255), blue: F64(code & 255) } / 255.0
}

pub fn Color.mix(self, other: Color, share: F64) -> Color { self + (other - self) * share }

pub fn Color.lit_by(self, light: Color) -> Color {
  Color { red: @red * light.red, green: @green * light.green, blue: @blue * light.blue }
}

pub fn Color.css(self, opacity: F64 = 1.0) -> Text {
  "rgba({byte(@red)},{byte(@green)},{byte(@blue)},{opacity.round_to(2)})"
}

pub fn Color.bytes(self) -> (Int, Int, Int) { (byte(@red), byte(@green), byte(@blue)) }

fn byte(part: F64) -> Int { (part * 255.0 + 0.5).to_int_clamped(0, 255) }

expect hex(0x102030).mix(hex(0x3040f0), 0.5).css(opacity: 0.25) == "rgba(32,48,144,0.25)"
