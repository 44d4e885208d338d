// The window, and the panels that lie over the picture in it. All of this is in pixels.
import shading { Vec2, vec2 }

pub data Box { low: Vec2, high: Vec2 }

pub data Stage { size: Vec2 = vec2(600, 600), panels: List<Box> = [] }

// The window's width over its height.
pub fn Stage.aspect(self) -> F32 { @size.x / @size.y }
