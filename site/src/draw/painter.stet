// Draws a World. Everything that lives on the GPU is here, so the world itself needs none.
import browser
import graphics { Frame, RenderPass, Texture }
import shading { Camera2d, black, gray, smoothstep, transparent }
import ../lens
import ../rules/gas { Gas }
import ../tube/sketch { Sketch }
import ../world { World }
import ./bricks { LightMap }
import ./electrons
import ./gauge
import ./glass { Backing }
import ./haze
import ./horseshoe
import ./look { Shot }
import ./particles
import ./sprites { Sight, Sprite }
import ./wires
import ./workbench

// The trails need to know the camera and the tube's time when they were last drawn.
pub type Painter {
  glow: Texture,
  light_map: LightMap,
  last_camera: Camera2d? = none,
  last_time: F64 = 0.0,
}

pub fn Painter.new() -> Painter { Painter { glow: haze.new_texture(), light_map: LightMap() } }

pub fn Painter.paint(edit self, world: World, large: HTMLCanvasElement, small: HTMLCanvasElement) {
  haze.paint(world.hazes, @glow)
  @light_map.paint(world.layout, world.hazes)
  match world.tool {
    :torch(torch) => @paint_workbench(world, torch.sketch, Frame.new(large))
    :magnet(_) => @paint_large_view(world, Frame.new(large))
  }

  @paint_small_view(world, Frame.new(small))
}

fn Painter.paint_large_view(edit self, world: World, take frame: Frame) {
  shot = shot_of(world, world.lens.camera(), frame)
  (parts, discharges) = (world.layout.parts, world.circuit.discharges)
  var sights = List<Sight>(), sparks = List<Sprite>()
  for index, part in parts {
    sights.push(Sight(part.shape, shot, later: parts[index + 1..]))
    sparks.append(sights[index].electrons(discharges[index]))
  }

  lapse = electrons.Lapse {
    camera: @last_camera else shot.camera,
    seconds: F32(world.discharge().atoms.time - @last_time),
  }

  trails = electrons.extend_trails(edit frame, shot, sparks, lapse)
  (@last_camera, @last_time) = (shot.camera, world.discharge().atoms.time)
  expose(frame, shot, (edit pass) => {
    @draw_sign(edit pass, shot, world)
    for index, discharge in discharges {
      particles.draw(edit pass, tinted(shot, discharge.plasma.gas), sights[index], discharge)
    }

    electrons.draw(edit pass, shot, sparks, trails)
    draw_instruments(edit pass, shot, world)
  })
}

fn draw_instruments(edit pass: RenderPass, shot: Shot, world: World) {
  if world.followed() is some(electron) {
    point = world.discharge().tube.point_at(electron.at)
    gauge.draw(edit pass, shot, point, electron.energy, world.discharge().plasma.gas)
  }

  if world.magnet() is some(magnet) { horseshoe.draw(edit pass, shot, magnet) }
}

fn Painter.paint_small_view(self, world: World, take frame: Frame) {
  camera = lens.whole_sign(world.layout, F32(frame.width) / F32(frame.height))
  shot = shot_of(world, camera, frame)
  expose(frame, shot, (edit pass) => {
    @draw_sign(edit pass, Shot { ..shot, nearness: 0 }, world)
    if world.layout.parts.size > 1 { glass.outline(edit pass, shot, world.discharge().tube) }
    if world.lens.magnification() != :sign { draw_outline(edit pass, shot, world.lens.camera()) }
  })
}

fn Painter.paint_workbench(self, world: World, sketch: Sketch, take frame: Frame) {
  shot = shot_of(world, world.lens.camera(), frame)
  time = F32(world.discharge().atoms.time % 1000.0)
  expose(frame, shot, (edit pass) => {
    match sketch.purpose {
      :new_sign => workbench.draw_bare_wall(edit pass, shot, world.pointed_at())
      :addition => @draw_sign(edit pass, shot, world)
    }

    workbench.draw(edit pass, shot, sketch, world.pointed_at(), time)
  })
}

// Adds up all of a picture's light, and then develops it.
fn expose(take frame: Frame, shot: Shot, draw: fn(edit RenderPass)) {
  light = frame.render_to_texture(frame.width, frame.height, transparent, (edit pass) => {
    pass.camera = shot.camera
    draw(edit pass)
  })

  frame.render_to_screen(black, (edit pass) => {
    pass.fill(pixel => look.develop(light.sample(pixel.uv).rgb()))
  })
}

fn shot_of(world: World, camera: Camera2d, frame: Frame) -> Shot {
  Shot {
    camera,
    pixel: camera.size.y / F32(frame.height),
    nearness: smoothstep(170, 70, min(camera.size.x, camera.size.y)),
    tint: look.glow_color(world.discharge().plasma.gas),
  }
}

fn tinted(shot: Shot, filling: Gas) -> Shot { Shot { ..shot, tint: look.glow_color(filling) } }

fn Painter.draw_sign(self, edit pass: RenderPass, shot: Shot, world: World) {
  area = bricks.lit_area(world.layout)
  bricks.draw(edit pass, shot, point => @light_map.sample((point - area.top_left) / area.size))
  wires.draw(edit pass, shot, world.circuit)
  var start: F32 = 0
  for index, part in world.layout.parts {
    length = F32(part.shape.length())
    backing: Backing = if index == 0 { :clear } else { :dark }
    glass.draw(edit pass, tinted(shot, part.gas), part.shape, :sealed, backing, place => {
      haze.brightness_at(@glow, start, length, place)
    })

    start += length
  }
}

fn draw_outline(edit pass: RenderPass, shot: Shot, area: Camera2d) {
  center = area.top_left + area.size / 2
  half_width = shot.camera.size.y * 0.003
  pass.fill_with_alpha(:alpha, pixel => {
    outside = (pixel.position_2d() - center).abs() - area.size / 2
    gray(2).with_alpha(shot.coverage(max(outside.x, outside.y).abs() - half_width))
  })
}
