// What the large view shows while a tube is being bent: a chalk line, hot glass and a flame.
import gpu
import graphics { RenderPass }
import shading { Quad, Rgb, Vec2, exp, gray, noise, rgb, smoothstep, vec2 }
import ../tube/sketch { Sketch }
import ./bricks
import ./glass { Backing }
import ./haze { Brightness }
import ./look { Shot, bell }

const ember = rgb(1, 0.22, 0.03)
const flame_blue = rgb(0.08, 0.3, 1)

// The wall with no sign on it. Here and below, `torch` is the point where the flame is, if it's in
// the picture.
pub fn draw_bare_wall(edit pass: RenderPass, shot: Shot, torch: Vec2?) {
  lamp = torch else shot.camera.top_left + shot.camera.size / 2
  bricks.draw(edit pass, shot, point => bricks.Light {
    thrown: ember * (bell((point - lamp).length(), 110) * 0.3),
  })
}

pub fn draw(edit pass: RenderPass, whole_shot: Shot, sketch: Sketch, torch: Vec2?, time: F32) {
  shot = Shot { ..whole_shot, tint: ember, nearness: 0 }
  draw_chalk(edit pass, shot, sketch.line)

  // The glass is hottest where the flame has just been.
  if sketch.glass is some(tube) {
    length = F32(tube.length())
    backing: Backing = if sketch.purpose == :new_sign { :clear } else { :dark }
    glass.draw(edit pass, shot, tube, :open, backing, place => {
      heat = exp((place.x - length) / 70)
      Brightness { sharp: heat * heat * 2.2, spread: heat * 3 + 0.03 }
    })
  }

  if torch is some(nozzle) {
    pass.draw_quads(
      gpu.Buffer.of([nozzle]),
      :add,
      at => Quad.square(at, 70),
      (pixel, at) => { flame(pixel.position_2d() - at, time).opaque() },
    )
  }
}

fn draw_chalk(edit pass: RenderPass, shot: Shot, line: [Vec2]) {
  segments = List.filled_by(max(line.size - 1, 0), index => (line[index], line[index + 1]))
  pass.draw_quads(
    gpu.Buffer.of(segments),
    :max,
    segment => Quad.stroke(segment.0, segment.1, 2),
    (pixel, segment) => {
      point = pixel.position_2d()
      on_line = shot.coverage(look.distance_to_segment(point, segment.0, segment.1) - 0.8)
      gray(on_line * (0.08 + noise(point * 0.8) * 0.2)).opaque()
    },
  )
}

// A blue cone with a flickering yellow tip.
fn flame(offset: Vec2, time: F32) -> Rgb {
  height = (14 - offset.y) / 60
  sway = (noise(vec2(height * 3 - time * 9, 0.5)) - 0.5) * 12 * height
  width = 0.5 + 6 * smoothstep(-0.1, 0.25, height) * smoothstep(1.1, 0.25, height)
  body = bell(offset.x + sway, width) * smoothstep(0, 0.1, height) * smoothstep(1, 0.5, height)
  flame_blue.mix(ember, smoothstep(0.3, 0.7, height)) * (body * 3.5)
}
