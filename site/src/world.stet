// The sign, and the person's view of it.
import shading { Vec2, vec2 }
import ./draw/haze { Haze }
import ./labels { Label }
import ./lens { Lens, Magnification }
import ./motion/circuit { Circuit }
import ./motion/dials { Dials }
import ./motion/discharge { Discharge }
import ./motion/magnet { Magnet, Pole }
import ./rules/gas { Gas }
import ./rules/plasma { Electron }
import ./stage { Stage }
import ./tube/layout { Layout, Part }
import ./tube/sketch { Sketch }
import ./tube/tube { outer_radius }

pub const step_seconds: F32 = 1.0 / 60.0

// How fast the tube's time runs.
pub table Pace | label: Str | rate: F32 {
  paused       | "Pause"    | 0
  slow         | "Slow"     | 0.18
  normal       | "Normal"   | 1
}

// `chosen` is the index of the tube that's being looked at, and `pointer` runs from (0, 0) to
// (1, 1) across the large view. While a tube is being added, `bench` is the lens that the sign was
// last drawn through, if it has been.
pub type World {
  pub readonly layout: Layout,
  pub readonly chosen: Size = 0,
  pub readonly circuit: Circuit,
  pub readonly hazes: List<Haze>,
  pub lens: Lens,
  pub pointer: Vec2? = none,
  pole: Pole = :north,
  pub readonly sketch: Sketch? = none,
  bench: Lens? = none,
}
  // Each tube's strikes are at the price of the gas that it was filled with.
  claim @circuit.has_gases_of(@layout)
  claim @chosen < @layout.parts.size

pub fn World.new(take sign: Layout) -> World {
  World { circuit: Circuit(sign), hazes: dark(sign), lens: Lens(sign.parts[0].shape), layout: sign }
}

fn dark(sign: Layout) -> List<Haze> { sign.parts.map(part => Haze(part.shape.length())) }

// What's in the chosen tube.
pub fn World.discharge(self) -> read Discharge { @circuit.discharges[@chosen] }

// Hangs up a new sign, and stands back to watch it light.
pub fn World.hang(edit self, take sign: Layout, chosen: Size = 0) {
  claim identical(@layout, sign) and @chosen == chosen and @circuit.is_at_zero()

  @install(sign, chosen)
  @magnify(:sign)
}

pub fn World.refill(edit self, filling: Gas) {
  claim @layout.parts[@chosen].gas == filling and @circuit.is_at_zero()

  var sign = @layout
  sign.refill(@chosen, filling)
  @install(sign, @chosen)
}

fn World.install(edit self, take sign: Layout, chosen: Size) {
  require chosen < sign.parts.size

  (@circuit, @hazes, @chosen) = (Circuit(sign), dark(sign), chosen)
  @layout = sign
}

pub fn World.switch_chosen(edit self, is_on: Bool) {
  // It restarts no tube, and leaves the sign, the choice and the lens as they are.
  claim @circuit.has_only_switched(old @circuit, @chosen, is_on)
  claim identical(self, World { ..old self, circuit: @circuit })

  @circuit.switch(@chosen, is_on)
}

// Runs the sign for a while with nobody watching, so that the first picture isn't a dark one.
pub fn World.warm_up(edit self, dials: Dials) {
  for _ in 0..12 * 60 { @run_tubes(dials, step_seconds) }
}

pub fn World.resize(edit self, stage: Stage) {
  // Unless it's keeping the whole sign in sight, the lens stays where it is.
  claim old @lens.is_fitted() or old @awaits_addition() or @lens.stays_as(old @lens)

  if stage == @lens.stage { return }
  @lens.resize(stage, @layout)
  if @awaits_addition() { @lens.stand_back_from(@layout, @bench) }
}

// Whether a tube is to be added, and its line hasn't been begun.
fn World.awaits_addition(self) -> Bool {
  @sketch is some(sketch) and sketch.purpose == :addition and sketch.line.is_empty()
}

// Looking at the sign puts away any unfinished sketch.
pub fn World.magnify(edit self, level: Magnification) {
  @sketch = none
  @lens.magnify(level, @layout, @discharge().tube)
  if level == :electron { @circuit.follow_one_near(@chosen, @lens.focus()) }
}

pub fn World.choose(edit self, index: Size) {
  require index < @layout.parts.size

  @chosen = index
  level = @lens.magnification()
  if level != :sign { @lens.visit(@discharge().tube) }
  if level == :electron { @circuit.follow_one_near(index, @lens.focus()) }
}

// Looks inside the part of the sign that's nearest to a point on the wall.
pub fn World.aim_lens(edit self, point: Vec2) {
  if @lens.magnification() == :sign { @magnify(:bands) }
  @lens.look_at(@layout.parts[@layout.nearest_to(point)].shape.point_nearest(point))
  @choose_by_lens()
}

// Drags the lens, and then zooms it in on `uv`.
pub fn World.move_lens(edit self, uv_moved: Vec2, scale: F32, uv: Vec2) {
  @lens.drag(uv_moved)
  @lens.zoom(scale, uv)
  @choose_by_lens()
}

// This goes by where the lens will come to rest, and not by the tubes that it glides over.
fn World.choose_by_lens(edit self) {
  if @lens.magnification() == :sign { return }
  middle = @lens.goal_center
  if @discharge().tube.distance_to(middle) > outer_radius { @chosen = @layout.nearest_to(middle) }
}

pub fn World.start_sketch(edit self) {
  @sketch = Sketch()
  @lens.stand_back()
}

pub fn World.start_addition(edit self, bench: Lens?) {
  require @layout.obstacle() is none

  @sketch = Sketch(purpose: :addition, allowance: @layout.glass_left())
  @bench = bench
  @lens.stand_back_from(@layout, bench)
}

pub fn World.wipe_sketch(edit self) {
  if edit @sketch is some(sketch) { sketch.wipe() }

  // The window may have changed during the line.
  if @awaits_addition() { @lens.stand_back_from(@layout, @bench) }
}

// The sign that the sketch would make if it ended here, or none if its line is too short.
pub fn World.sketched_sign(self) -> Layout? {
  sketch = try @sketch
  part = Part { line: sketch.line, shape: try sketch.glass, gas: @layout.parts[@chosen].gas }
  if sketch.purpose == :new_sign { return Layout(part) }
  var sign = @layout
  sign.add(part)
  sign
}

pub fn World.extend_sketch(edit self) {
  point = @pointed_at() else return
  if edit @sketch is some(sketch) { sketch.extend(point) }
}

// During a line, the flame waits at its end, so that the keys can go on from there.
pub fn World.put_pointer_away(edit self) {
  camera = @lens.camera()
  @pointer = (@sketch?.line.last()).map(end => (end - camera.top_left) / camera.size)
}

// The point on the wall that's under the pointer.
pub fn World.pointed_at(self) -> Vec2? { lens.point_in(@lens.camera(), try @pointer) }

// From farther off than Bands the magnet reaches farther, so that its effect can still be seen.
pub fn World.magnet(self) -> Magnet? {
  if @sketch is not none { return none }
  reach = max(@lens.span, lens.bands_span).sqrt() * 4.6
  Magnet { point: try @pointed_at(), reach, pole: @pole }
}

// The electrodes are named at Bands or closer.
pub fn World.labels(self) -> List<Label> {
  if @lens.magnification() == :sign { return [] }
  labels.labels(@layout, @lens.camera(), @lens.stage)
}

pub fn World.flip_magnet(edit self) { @pole = @pole.opposite() }

pub fn World.step(edit self, dials: Dials, pace: Pace) {
  // The wall holds still while someone is drawing on it.
  claim if @sketch is not none { identical(@lens, old @lens) }

  if pace == :paused { @circuit.pump(dials) } else { @run_tubes(dials, step_seconds * pace.rate) }
  if @sketch is not none { return }
  if @lens.magnification() == :electron { @chase_electron() }
  @lens.step(@layout, @discharge().tube, step_seconds)
}

// The electron that the lens is chasing.
pub fn World.followed(self) -> Electron? {
  if @lens.magnification() == :electron { @discharge().followed() } else { none }
}

// When the glass or the anode takes the electron, the lens goes on with the nearest other one.
fn World.chase_electron(edit self) {
  match @discharge().followed() {
    some(electron) => @lens.chase(@discharge().tube.point_at(electron.at))
    none => @circuit.follow_one_near(@chosen, @lens.focus())
  }
}

fn World.run_tubes(edit self, dials: Dials, seconds: F32) {
  @circuit.step(dials, seconds, magnet: @magnet())
  for index, lit in @circuit.discharges { @hazes[index].step(lit.plasma.glows, seconds) }
}
