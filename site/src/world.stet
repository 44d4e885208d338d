// The sign, and the person's view of it.
import shading { Vec2, vec2 }
import ./draw/haze { Haze }
import ./labels { Label }
import ./lens { Bench, Lens, Magnification }
import ./motion/circuit { Circuit }
import ./motion/dials { Dials }
import ./motion/discharge { Discharge }
import ./motion/magnet { Magnet, Pole }
import ./rules/gas { Gas }
import ./rules/plasma { Electron }
import ./stage { Stage }
import ./tool { Tool, Torch }
import ./tube/layout { Layout, Part }
import ./tube/sketch { Sketch }
import ./tube/tube { outer_radius }

pub const step_seconds: F32 = 1.0 / 60.0

// How fast the tube's time runs.
pub table Pace | label: Str | rate: F32 {
  paused       | "Pause"    | 0
  slow         | "Slow"     | 0.18
  normal       | "Normal"   | 1
}

// `chosen` is the index of the tube that's being looked at.
pub type World {
  pub readonly layout: Layout,
  pub readonly chosen: Size = 0,
  pub readonly circuit: Circuit,
  pub readonly hazes: List<Haze>,
  pub lens: Lens,
  pub readonly tool: Tool = :magnet(none),
  pole: Pole = :north,
}
  // Each tube's strikes are at the price of the gas that it was filled with.
  claim @circuit.has_gases_of(@layout)
  claim @chosen < @layout.parts.size

pub fn World.new(take sign: Layout) -> World {
  World { circuit: Circuit(sign), hazes: dark(sign), lens: Lens(sign.parts[0].shape), layout: sign }
}

fn dark(sign: Layout) -> List<Haze> { sign.parts.map(part => Haze(part.shape.length())) }

// What's in the chosen tube.
pub fn World.discharge(self) -> read Discharge { @circuit.discharges[@chosen] }

// Hangs up a new sign, and stands back to watch it light.
pub fn World.hang(edit self, take sign: Layout, chosen: Size = 0) {
  claim identical(@layout, sign) and @chosen == chosen and @circuit.is_at_zero()

  @install(sign, chosen)
  @magnify(:sign)
}

pub fn World.refill(edit self, filling: Gas) {
  claim @layout.parts[@chosen].gas == filling and @circuit.is_at_zero()

  var sign = @layout
  sign.refill(@chosen, filling)
  @install(sign, @chosen)
}

fn World.install(edit self, take sign: Layout, chosen: Size) {
  require chosen < sign.parts.size

  (@circuit, @hazes, @chosen) = (Circuit(sign), dark(sign), chosen)
  @layout = sign
}

pub fn World.switch_chosen(edit self, is_on: Bool) {
  // It restarts no tube, and leaves the sign, the choice and the lens as they are.
  claim @circuit.has_only_switched(old @circuit, @chosen, is_on)
  claim identical(self, World { ..old self, circuit: @circuit })

  @circuit.switch(@chosen, is_on)
}

// Runs the sign for a while with nobody watching, so that the first picture isn't a dark one.
pub fn World.warm_up(edit self, dials: Dials) {
  for _ in 0..12 * 60 { @run_tubes(dials, step_seconds) }
}

// ## The lens

pub fn World.resize(edit self, stage: Stage) {
  // Unless it's keeping the whole sign in sight, the lens stays where it is.
  claim old @lens.is_fitted() or old @tool.awaits_addition() or @lens.stays_as(old @lens)

  if stage == @lens.stage { return }
  @lens.resize(stage, @layout)
  @keep_room_to_add()
}

// Looking at the sign ends any bending, since the wall has to hold still for that.
pub fn World.magnify(edit self, level: Magnification) {
  @put_down_torch()
  @lens.magnify(level, @layout, @discharge().tube)
  if level == :electron { @circuit.follow_one_near(@chosen, @lens.focus()) }
}

pub fn World.choose(edit self, index: Size) {
  require index < @layout.parts.size

  @chosen = index
  level = @lens.magnification()
  if level != :sign { @lens.visit(@discharge().tube) }
  if level == :electron { @circuit.follow_one_near(index, @lens.focus()) }
}

// Looks inside the part of the sign that's nearest to a point on the wall.
pub fn World.aim_lens(edit self, point: Vec2) {
  if @lens.magnification() == :sign { @magnify(:bands) }
  @lens.look_at(@layout.parts[@layout.index_nearest(point)].shape.point_nearest(point))
  @choose_by_lens()
}

// Drags the lens, and then zooms it in on `uv`.
pub fn World.move_lens(edit self, uv_moved: Vec2, scale: F32, uv: Vec2) {
  @lens.drag(uv_moved)
  @lens.zoom(scale, uv)
  @choose_by_lens()
}

// This goes by where the lens will come to rest, and not by the tubes that it glides over.
fn World.choose_by_lens(edit self) {
  if @lens.magnification() == :sign { return }
  middle = @lens.goal_center
  if @discharge().tube.distance_to(middle) > outer_radius {
    @chosen = @layout.index_nearest(middle)
  }
}

// The electrodes are labeled at Bands or closer.
pub fn World.labels(self) -> List<Label> {
  if @lens.magnification() == :sign { return [] }
  labels.labels(@layout, @lens.camera(), @lens.stage)
}

// ## The magnet and the torch

pub fn World.move_tool(edit self, position: Vec2?) { @tool.move_to(position) }

// The point on the wall that the tool is over.
pub fn World.pointed_at(self) -> Vec2? { lens.point_in(@lens.camera(), try @tool.position()) }

// From farther off than Bands the magnet reaches farther, so that its effect can still be seen.
pub fn World.magnet(self) -> Magnet? {
  if @tool is not :magnet(_) { return none }
  reach = max(@lens.span, lens.bands_span).sqrt() * 4.6
  Magnet { point: try @pointed_at(), reach, pole: @pole }
}

pub fn World.flip_magnet(edit self) { @pole = @pole.opposite() }

pub fn World.put_magnet_away(edit self) {
  if @tool is :magnet(_) { @tool = :magnet(none) }
}

// Takes the flame back to the end of its line, so that the keys can go on from there. With no line,
// it's out of the picture.
pub fn World.rest_flame(edit self) {
  camera = @lens.camera()
  if edit @tool is :torch(torch) {
    torch.flame = torch.sketch.line.last().map(end => (end - camera.top_left) / camera.size)
  }
}

// ## Bending a tube

pub fn World.sketch(self) -> read Sketch? {
  if @tool is :torch(torch) { torch.sketch } else { none }
}

// Here and below, each tool is taken up where the last one was.
pub fn World.start_new_sign(edit self) {
  @tool = :torch(Torch { flame: @tool.position(), sketch: Sketch() })
  @lens.stand_back()
}

pub fn World.start_addition(edit self, bench: Bench?) {
  require @layout.obstacle() is none

  sketch = Sketch(purpose: :addition, allowance: @layout.glass_left())
  @tool = :torch(Torch { flame: @tool.position(), sketch, bench })
  @keep_room_to_add()
}

fn World.put_down_torch(edit self) { @tool = :magnet(@tool.position()) }

// Drops any unfinished line, and shows the whole sign again.
pub fn World.stop_bending(edit self) {
  @put_down_torch()
  @lens.fit(@layout)
}

pub fn World.extend_line(edit self) {
  point = @pointed_at() else return
  if edit @tool is :torch(torch) { torch.sketch.extend(point) }
}

pub fn World.wipe_line(edit self) {
  if edit @tool is :torch(torch) { torch.sketch.wipe() }
  @keep_room_to_add()
}

// The lens stands back from a sign that's being added to until the line is begun, and then holds
// still. So this follows each change to the window, and each return to an empty line.
fn World.keep_room_to_add(edit self) {
  if @tool.awaits_addition() and @tool is :torch(torch) {
    @lens.stand_back_from(@layout, torch.bench)
  }
}

// The sign that the sketch would make if it ended here, or none if its line is too short.
pub fn World.sketched_sign(self) -> Layout? {
  sketch = try @sketch()
  part = Part { line: sketch.line, shape: try sketch.glass, gas: @layout.parts[@chosen].gas }
  if sketch.purpose == :new_sign { return Layout(part) }
  var sign = @layout
  sign.add(part)
  sign
}

// ## Running

pub fn World.step(edit self, dials: Dials, pace: Pace) {
  // The wall holds still while someone is drawing on it.
  claim if @tool is :torch(_) { identical(@lens, old @lens) }

  if pace == :paused { @circuit.pump(dials) } else { @run_tubes(dials, step_seconds * pace.rate) }
  if @tool is :torch(_) { return }
  if @lens.magnification() == :electron { @chase_electron() }
  @lens.step(@layout, @discharge().tube, step_seconds)
}

// The electron that the lens is chasing.
pub fn World.followed(self) -> Electron? {
  if @lens.magnification() == :electron { @discharge().followed() } else { none }
}

// When the glass or the anode takes the electron, the lens goes on with the nearest other one.
fn World.chase_electron(edit self) {
  match @discharge().followed() {
    some(electron) => @lens.chase(@discharge().tube.point_at(electron.at))
    none => @circuit.follow_one_near(@chosen, @lens.focus())
  }
}

fn World.run_tubes(edit self, dials: Dials, seconds: F32) {
  @circuit.step(dials, seconds, magnet: @magnet())
  for index, discharge in @circuit.discharges {
    @hazes[index].step(discharge.plasma.glows, seconds)
  }
}
