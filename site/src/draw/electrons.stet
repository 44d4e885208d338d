// Electrons, and the fading trails that show their paths.
import gpu
import graphics { Frame, RenderPass, Texture }
import shading { Camera2d, Quad, Rgb, black, exp, rgb, saturate, smoothstep }
import ./look { Shot, bell, electron_color }
import ./particles
import ./sprites { Sprite }

// A trail fades over about this many of the tube's seconds.
const trail_seconds: F32 = 0.075

// What's changed since the last frame: where the camera was, and how long the tube has run. A new
// tube's clock starts again from 0, so `seconds` is negative if the tube has been replaced.
pub data Lapse { camera: Camera2d, seconds: F32 }

// How much is left of the last frame's trails.
fn fade_after(seconds: F32) -> F32 {
  if seconds < 0 { 0 } else { min(exp(-seconds / trail_seconds), 0.99) }
}

// How many seconds of each electron's path are added to its trail.
fn stretch_after(seconds: F32) -> F32 { seconds.clamp(0, 0.04) }

// Adds each electron's latest stretch to a faded copy of the last frame's trails.
pub fn extend_trails(edit frame: Frame, shot: Shot, electrons: [Sprite], lapse: Lapse) -> Texture {
  (fade, stretch) = (fade_after(lapse.seconds), stretch_after(lapse.seconds))
  frame.render_to_persistent_texture(0, frame.width, frame.height, (edit pass, before) => {
    pass.camera = shot.camera
    pass.fill(pixel => {
      // Old trails have to stay where they were on the wall, though the camera has moved.
      uv = (pixel.position_2d() - lapse.camera.top_left) / lapse.camera.size
      if (uv - 0.5).max_abs_component() < 0.5 { before.sample(uv).rgb() * fade } else { black }
    })

    pass.draw_quads(
      gpu.Buffer.of(electrons),
      :max,
      electron => Quad.square(electron.point, electron.motion.length() * stretch + 0.3),
      (pixel, electron) => {
        tail = electron.point - electron.motion * stretch
        distance = look.distance_to_segment(pixel.position_2d(), tail, electron.point)
        line = bell(distance, 0.03 + shot.pixel * 0.7) * electron.strength * 0.55
        (color_of(electron.level) * line).opaque()
      },
    )
  })
}

pub fn draw(edit pass: RenderPass, shot: Shot, electrons: [Sprite], trails: Texture) {
  pass.fill_with_alpha(:add, pixel => trails.sample(pixel.uv).rgb().with_alpha(shot.nearness))
  particles.add_light(edit pass, shot, electrons, 0.7, (offset, energy) => {
    color_of(energy)
      * (shot.coverage(offset.length() - 0.1) * 2.4 + bell(offset.length(), 0.28) * 0.3)
  })
}

// A slow electron is deep blue, and one whose energy has reached 1, which lights an atom, is nearly
// white.
fn color_of(energy: F32) -> Rgb {
  warming = rgb(0.02, 0.11, 0.7).mix(electron_color, saturate(energy * 1.5))
  warming.mix(rgb(1, 1.3, 1.4), smoothstep(0.7, 1.05, energy))
}
