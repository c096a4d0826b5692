// The tool that the designer is holding, and where.
import shading { Vec2 }

pub table Tool | label: Str | hint: Str {
  gust         | "Gust"     | "Drag to sweep wind beneath the silk, or hold still to raise a swell."
  hook         | "Hook"     | "Drag up to snag a lengthwise thread, or sideways for a crosswise one. Too far, and it snaps."
  shears       | "Shears"   | "Tap to make a small cut and watch it run, or drag a loop to free a scrap."
  pin          | "Pins"     | "Drag a pin to move it, or tap it to pull it out. Tap the silk to put in another."
  needle       | "Needle"   | "Drag to sew a seam that stops a tear, or zigzag to lace one shut. Tap a seam to unpick it."
}

// `at` is a point in the picture. A press that's followed by no hand at all was broken off, and so
// isn't a tap.
pub data Hand { tool: Tool, at: Vec2, is_pressed: Bool = false }
