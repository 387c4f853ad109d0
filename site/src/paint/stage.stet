// What every part of the first-person picture needs to know: the camera, the time and the light.
import ../rules/vector { Vector }
import ./brush { Pen }
import ./camera { Camera }
import ./color { Color, hex }

pub const mist = hex(0x413a68)
pub const flame = hex(0xffb347)
pub const frost = hex(0x9fe3ff)
pub const ember = hex(0xff3b24)

const moonlight = Color { red: 0.34, green: 0.46, blue: 0.66 }
const lamplight = Color { red: 1.0, green: 0.66, blue: 0.24 }

// `lamps` are the lanterns that stand in the maze, and `own_light` is how brightly she lights the
// corn around her.
pub data Stage { pen: Pen, camera: Camera, seconds: F64, lamps: List<Vector>, own_light: F64 }

// The color that something appears at this place.
pub fn Stage.shade(self, base: Color, place: Vector) -> Color {
  distance = (place - @camera.at).length()
  var warmth = @own_light / (1.0 + 0.9 * distance * distance)
  for lamp in @lamps {
    warmth += 1.5 / (1.0 + 3.0 * (place - lamp).dot(place - lamp))
  }

  haze = 1.0 - (-max(distance - 0.6, 0.0) / 4.2).exp()
  base.lit_by(moonlight + lamplight * min(warmth, 1.25)).mix(mist, haze)
}
