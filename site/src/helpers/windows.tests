// Windows and their panels, for tests that don't open the page.
import shading { Vec2, vec2 }
import ../stage { Box, Stage }

// A heading and a small view in the top corners, and controls in the middle of the bottom.
pub fn with_panels(size: Vec2, heading: Vec2, small_view: Vec2, controls: Vec2) -> Stage {
  edge: F32 = 8
  Stage {
    size,
    panels: [
      Box { low: vec2(edge, edge), high: heading + edge },
      Box {
        low: vec2(size.x - edge - small_view.x, edge),
        high: vec2(size.x - edge, edge + small_view.y),
      },
      Box {
        low: vec2((size.x - controls.x) / 2, size.y - edge - controls.y),
        high: vec2((size.x + controls.x) / 2, size.y - edge),
      },
    ],
  }
}

pub const desk = with_panels(vec2(1000, 640), vec2(290, 260), vec2(240, 286), vec2(984, 102))
pub const phone = with_panels(vec2(390, 780), vec2(230, 110), vec2(136, 190), vec2(374, 160))

// Any window from a phone's upward, with panels of any size that leaves some room.
pub data AnyWindow { size: (u8, u8), heading: (u8, u8), small_view: (u8, u8), controls: (u8, u8) }

fn between(low: Vec2, high: Vec2, share: (u8, u8)) -> Vec2 {
  low + (high - low) * vec2(F32(share.0), F32(share.1)) / 255
}

pub fn AnyWindow.stage(self) -> Stage {
  size = between(vec2(320, 290), vec2(2560, 1440), @size)
  with_panels(
    size,
    between(vec2(100, 60), size * vec2(0.45, 0.5), @heading),
    between(vec2(100, 100), size * vec2(0.35, 0.5), @small_view),
    between(vec2(300, 50), size * vec2(0.95, 0.3), @controls),
  )
}
