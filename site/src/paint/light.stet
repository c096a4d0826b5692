// The stage's lighting, which fades from one cue to the next and darkens in a gale.
import shading { Rgb, Vec2, fract, rgb, sin, smoothstep, srgb, vec2 }

const cue_seconds: F32 = 36

// `lamp` is the light of the sun or the moon, and `wash` falls on everything evenly.
pub data Cue { high_sky: Rgb, middle_sky: Rgb, horizon: Rgb, lamp: Rgb, wash: Rgb, night: F32 = 0 }
pub Cue is vector

const sunset = Cue {
  high_sky: srgb(0x1d1b4a),
  middle_sky: srgb(0x86406e),
  horizon: srgb(0xff9a52),
  lamp: rgb(1.35, 0.85, 0.5),
  wash: rgb(0.32, 0.24, 0.42),
}

const moonlight = Cue {
  high_sky: srgb(0x060a24),
  middle_sky: srgb(0x10224e),
  horizon: srgb(0x2a5c8a),
  lamp: rgb(0.5, 0.62, 0.62),
  wash: rgb(0.06, 0.1, 0.22),
  night: 1,
}

const dawn = Cue {
  high_sky: srgb(0x14304f),
  middle_sky: srgb(0x3a7488),
  horizon: srgb(0xf7c39a),
  lamp: rgb(1.2, 1.05, 0.8),
  wash: rgb(0.26, 0.38, 0.42),
}

const tempest = Cue {
  high_sky: srgb(0x0a1016),
  middle_sky: srgb(0x1b2e36),
  horizon: srgb(0x5b7a70),
  lamp: rgb(0.65, 0.85, 0.75),
  wash: rgb(0.08, 0.15, 0.17),
}

const cues = [sunset, moonlight, moonlight, dawn]

// `storm` runs from 0 to 1, and `pixel` is the size of a pixel in the picture.
pub data Light { cue: Cue, time: F32, storm: F32, sun_at: Vec2, moon_at: Vec2, pixel: F32 }

pub fn Light.new(time: F32, wind: F32, pixel: F32) -> Light {
  turn = (time / cue_seconds).to_int_clamped(0, 1_000_000)
  fade = smoothstep(0.6, 1, fract(time / cue_seconds))
  fair = cues[turn % cues.size].mix(cues[(turn + 1) % cues.size], fade)
  storm = smoothstep(0.72, 0.98, wind)
  Light {
    cue: Cue { ..fair.mix(tempest, storm * 0.9), night: fair.night },
    time,
    storm,
    sun_at: vec2(-34 + sin(time * 0.7) * 0.4, -41 + max(fair.night, storm) * 26),
    moon_at: vec2(22 + sin(time * 0.6) * 0.5, -15 - fair.night * 32),
    pixel,
  }
}

fn Cue.mix(self, other: Cue, share: F32) -> Cue { self + (other - self) * share }

pub fn Light.lamp_at(self) -> Vec2 { @sun_at.mix(@moon_at, @cue.night) }

// How much of a pixel a shape covers, given the distance to its edge, which is negative inside it.
pub fn Light.coverage(self, distance: F32) -> F32 { smoothstep(@pixel, -@pixel, distance) }
