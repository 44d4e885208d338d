// Draws a World. Everything that lives on the GPU is here, so the world itself needs none.
import browser
import graphics { Frame, RenderPass, Texture }
import shading { Camera2d, black, transparent }
import ../world { World }
import ./bricks
import ./glass
import ./haze
import ./look { Shot }

pub type Painter { glow: Texture, light_map: Texture }

pub fn Painter.new() -> Painter {
  Painter { glow: haze.new_texture(), light_map: bricks.new_light_map() }
}

pub fn Painter.paint(self, world: World, canvas: HTMLCanvasElement) {
  world.haze.paint(@glow)
  bricks.paint_light(@light_map, world.discharge.tube, world.haze)

  var frame = Frame.new(canvas)
  shot = shot_of(world, world.camera(), frame)
  scene = frame.render_to_texture(frame.width, frame.height, transparent, (edit pass) => {
    @draw_sign(edit pass, shot, world)
  })

  frame.render_to_screen(black, (edit pass) => {
    pass.fill(pixel => look.develop(scene.sample(pixel.uv).rgb()))
  })
}

fn shot_of(world: World, camera: Camera2d, frame: Frame) -> Shot {
  Shot {
    camera,
    pixel: camera.size.y / F32(frame.height),
    tint: look.glow_color(world.discharge.plasma.gas),
  }
}

fn Painter.draw_sign(self, edit pass: RenderPass, shot: Shot, world: World) {
  pass.camera = shot.camera
  bricks.draw(edit pass, shot, @light_map, bricks.lit_area(world.discharge.tube))
  glass.draw(edit pass, shot, world.discharge.tube, @glow)
}
