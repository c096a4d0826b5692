// A paper ship, which sails to and fro along one row of the sheet. It goes down where the silk has
// been torn from under it, and bobs up again where that's whole.
import shading { Vec2, clamp, cos, mix, saturate, sin, vec2 }
import ./rules/loom { Column, columns }
import ./silk/bead { step_seconds }
import ./silk/cloth { Cloth }
import ./silk/space { in_picture }

pub const row = 24

// It rests on the silk this many columns to each side of its middle.
const half_length = 4

// `facing` is 1 toward the right and -1 toward the left, and `afloat` falls from 1 to 0 as it
// sinks. `voyage` is an angle, which goes once round for each trip there and back.
pub data Ship {
  at: Vec2 = Vec2.zero(),
  pitch: F32 = 0,
  facing: F32 = 1,
  afloat: F32 = 1,
  voyage: F64 = 0.2,
}

pub fn Ship.sail(edit self, cloth: Cloth, wind: F32) {
  @voyage += step_seconds * (0.02 + wind * 0.07)
  @facing = clamp(cos(F32(@voyage)) * 14, -1, 1)
  place = F32(columns / 2) + sin(F32(@voyage)) * 62
  column = place.to_int_clamped(half_length, columns - 1 - half_length)
  (some(left), some(right)) = (
    surface(cloth, column - half_length),
    surface(cloth, column + half_length),
  ) else {
    @afloat = saturate(@afloat - step_seconds * 0.7)
    return
  }

  @afloat = saturate(@afloat + step_seconds * 0.7)
  @at = @at.mix((left + right) / 2 + vec2(place - F32(column), 0), 0.15)
  @pitch = mix(@pitch, clamp((right.y - left.y) * 0.1, -0.7, 0.7), 0.12)
}

fn surface(cloth: Cloth, column: Column) -> Vec2? {
  crossing = cloth.weave.crossings[loom.crossing_at(column, row)]
  if not crossing.is_tied or cloth.weave.is_flying[crossing.weft] { return none }
  in_picture(cloth.beads[crossing.weft].at)
}
