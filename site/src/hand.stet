// The tool that the designer is holding, and where.
import shading { Vec2 }

pub type Tool = shears

// `at` is a point in the picture.
pub data Hand { tool: Tool, at: Vec2, is_pressed: Bool = false }
