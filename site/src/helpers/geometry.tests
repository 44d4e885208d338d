// The tests' own idea of what's in sight. It shares nothing with the code that it checks, so that
// one slip can't change both.
import shading { Vec2 }
import ../stage { Stage }
import ../tube/tube { Tube }

// The glass is everything within this distance of its middle, which runs on 14 into each electrode.
pub const glass_radius: F32 = 9.6

pub fn middle_of_glass(glass: Tube) -> List<Vec2> {
  (first, last) = (glass.joints[0], glass.joints[glass.length()])
  glass.joints.map(joint => joint.point)
    + List.filled_by(15, step => first.point - first.forward * F32(step))
    + List.filled_by(15, step => last.point + last.forward * F32(step))
}

// Whether discs at these pixels are all in the window, and off every panel.
pub fn are_clear(stage: Stage, pixels: [Vec2], shift: Vec2, radius: F32) -> Bool {
  pixels.all(unshifted => {
    pixel = unshifted + shift
    radius <= pixel.x <= stage.size.x - radius
      and radius <= pixel.y <= stage.size.y - radius
      and stage.panels.all(
        panel => (pixel.max(panel.low).min(panel.high) - pixel).length() >= radius
      )
  })
}
