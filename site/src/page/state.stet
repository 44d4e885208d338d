// What the page knows, and all that a person can do to it.
import shading { Vec2, saturate, vec2 }
import storage
import extra/gestures
import extra/undo
import widgets/toasts
import ../lens { Bench, Magnification }
import ../motion/dials { Dials, Torr, Voltage }
import ../rules/gas { Gas }
import ../stage { Stage }
import ../tube/layout { Layout }
import ../tube/pattern { Pattern }
import ../tube/signs { Sign }
import ../tube/sketch { Purpose }
import ../world { Pace, World }

const middle = vec2(0.5, 0.5)

pub var world = first_world()
pub var dials = Dials {}
var chosen_pace = Pace.normal

// One electron is too quick to follow at the normal pace, so time slows down while one is followed,
// until the person chooses a pace.
var may_slow_down = false

// This is none while the sign is the person's own.
pub var sign: Sign? = :cocktail
live own_pattern = storage.slot("pattern", Pattern {}, on.outside_change: follow_other_tab())
pub live own_sign = @own_pattern.value.layout()

// Where the person's own sign was last drawn, if that was since the page opened.
var own_bench: Bench? = none
live hung_bench = if @sign is none { @own_bench } else { none }

var pointers = gestures.Pointers.new()

fn first_world() -> World {
  var first = World(Sign.cocktail.layout(:neon))
  first.warm_up(Dials {})
  first
}

pub fn resize(stage: Stage) { @world.resize(stage) }

pub fn step() { @world.step(@dials, @pace) }

// ## The controls

pub live tube_count = @world.layout.parts.size
pub live chosen_tube = @world.chosen
pub live are_lit = List.filled_by(@tube_count, index => @world.circuit.is_switched_on(index))
pub live filling = @world.discharge().plasma.gas
pub live magnification = @world.lens.magnification()

live is_slowed = @may_slow_down and @magnification == :electron and @chosen_pace == :normal
pub live pace = if @is_slowed { Pace.slow } else { @chosen_pace }

pub live volts = @world.circuit.volts(@dials).round().to_int_clamped()

pub fn set_power(is_on: Bool) { @dials.is_on = is_on }

pub fn set_lit(is_on: Bool) { @world.switch_chosen(is_on) }

pub fn set_voltage(voltage: Voltage) { @dials.voltage = voltage }

pub fn set_pressure(pressure: Torr) { @dials.pressure = pressure }

pub fn set_pace(chosen: Pace) { (@chosen_pace, @may_slow_down) = (chosen, false) }

pub fn choose(index: Size) { @world.choose(index) }

pub fn refill(chosen: Gas) {
  catch_up()
  @world.refill(chosen)
  if @sign is none { save(Pattern.of(@world.layout)) }
}

// With none, it hangs the person's own sign.
pub fn hang(chosen: Sign?) {
  if chosen is none { catch_up() }
  hung = chosen.map(ready_made => ready_made.layout(@filling)) else @own_sign else return
  @sign = chosen
  @world.hang(hung)
}

pub fn magnify(level: Magnification) {
  @may_slow_down = true
  @world.magnify(level)
}

// ## Changing the sign

// How things were before a bend, an add or a removal.
data Version { hung: Layout, chosen: Size, sign: Sign?, own: Pattern, own_bench: Bench? }

// Undo goes all the way back to the page's opening.
var history = undo.History<Version>.new(max_steps: Size.largest())
pub live can_undo = @history.can_undo()

fn present() -> Version {
  Version {
    hung: @world.layout,
    chosen: @chosen_tube,
    sign: @sign,
    own: @own_pattern.value,
    own_bench: @own_bench,
  }
}

fn change_to(version: Version) {
  save(version.own)
  (@sign, @own_bench) = (version.sign, version.own_bench)
  @world.hang(version.hung, chosen: version.chosen)
}

// Hangs a sign that the person has made or changed, and saves it.
fn make_own(made: Layout, chosen: Size, bench: Bench?) {
  @history.record(present())
  change_to(Version { hung: made, chosen, sign: none, own: Pattern.of(made), own_bench: bench })
}

pub fn remove_tube() {
  catch_up()
  if @tube_count == 1 { return }
  var rest = copy @world.layout
  rest.remove(@chosen_tube)
  make_own(rest, max(@chosen_tube - 1, 0), @hung_bench)
}

pub fn take_back() {
  catch_up()
  var version = present()
  if @history.undo(edit version) { change_to(version) }
}

// ## Other tabs

// A tab that's frozen, or kept for Back, doesn't hear what others save. This runs
// `follow_other_tab` if it has missed anything, so each change to the sign begins with it.
fn catch_up() { @own_pattern.read_again() }

fn save(own: Pattern) { @own_pattern.set(own) }

task catch_up_on_return {
  loop {
    await Window.wait_for(["visibilitychange", "pageshow"])
    catch_up()
  }
}

// Another tab has saved a sign. Undoing anything here would erase it, and so would changing the one
// that it has replaced.
fn follow_other_tab() {
  @history.clear()
  @own_bench = none
  if @sign is not none { return }
  if @own_sign is some(latest) {
    @world.hang(latest, chosen: min(@chosen_tube, latest.parts.size - 1))
    announce("“Your own” was changed in another tab.")
  } else {
    hang(:cocktail)
    announce("“Your own” was taken back in another tab.")
  }
}

// This tab is usually hidden while another is used, and a notice would be gone before it was seen.
action announce(notice: Text) {
  restart if running

  while not Window.is_visible() { await Window.wait_for(["visibilitychange"]) }
  toasts.show(notice)
}

// ## Bending a tube

pub live is_bending = @world.sketch() is not none
pub live purpose = @world.sketch()?.purpose
pub live obstacle = @world.layout.obstacle()
pub live glass_left = @world.sketch()?.percent_left()

// What's drawing the line.
type Hand = nobody | pointer(id: Int) | keys
var drawn_by = Hand.nobody

fn is_drawing(event: PointerEvent) -> Bool { @is_bending and @drawn_by == :pointer(event.id) }

// While one pointer draws, any other is ignored, since it may be a palm.
fn is_bystander(event: PointerEvent) -> Bool {
  @is_bending and @drawn_by is :pointer(id) and id != event.id
}

fn wipe_line() {
  @drawn_by = :nobody
  @world.wipe_line()
}

pub fn toggle_bending(wanted: Purpose) {
  if @purpose == wanted { return stop_bending() }
  catch_up()
  match wanted {
    :new_sign => @world.start_new_sign()
    :addition if @obstacle is none => @world.start_addition(@hung_bench)
    :addition => return
  }

  @drawn_by = :nobody
}

fn stop_bending() { @world.stop_bending() }

fn finish_bending() {
  catch_up()
  if not @is_bending { return }
  if @world.sketched_sign() is some(made) {
    make_own(made, made.parts.size - 1, @world.lens.bench())
    (@dials.is_on, @chosen_pace) = (true, :normal)
  } else {
    toasts.show("That's too short for a tube. Try a longer line.")
    wipe_line()
  }
}

// ## The pointer in the large view

pub fn press(event: PointerEvent) {
  if event.button != 0 or is_bystander(event) { return }
  @world.move_tool(uv_of(event, event.x, event.y))
  if @is_bending {
    @drawn_by = :pointer(event.id)
    @world.extend_line()
  } else {
    @pointers.press(event)
  }
}

// A finger can't hover, so one finger carries the magnet, and it takes two to move the lens.
pub fn move(event: PointerEvent) {
  if is_bystander(event) { return }
  @world.move_tool(if @pointers.count() > 1 { none } else { uv_of(event, event.x, event.y) })
  if is_drawing(event) { return @world.extend_line() }
  motion = @pointers.move(event) else return
  if @is_bending or (event.touch and motion.pointer_count == 1) { return }
  uv_moved = uv_of(event, motion.dx, motion.dy)
  @world.move_lens(uv_moved, F32(motion.scale), uv_of(event, motion.x, motion.y))
}

pub fn lift(event: PointerEvent) {
  if @pointers.lift(event) { @world.flip_magnet() }
  if is_drawing(event) { finish_bending() }
}

pub fn cancel(event: PointerEvent) {
  @pointers.cancel(event)
  if is_drawing(event) { wipe_line() }
}

pub fn leave() {
  if @is_bending { @world.rest_flame() } else { @world.put_magnet_away() }
}

pub fn turn_wheel(event: PointerEvent) {
  if @is_bending { return }
  motion = gestures.wheel(event, always_zooms: true)
  @world.move_lens(Vec2.zero(), F32(motion.scale), uv_of(event, motion.x, motion.y))
}

// Converts pixels to fractions of the element that an event came from.
fn uv_of(event: PointerEvent, x: F64, y: F64) -> Vec2 {
  vec2(F32(x / max(event.width, 1.0)), F32(y / max(event.height, 1.0)))
}

// ## The keys in the large view

pub fn press_key(event: KeyEvent) {
  if @is_bending and @drawn_by is :pointer(_) { return }
  if event.key is "Enter" | " " {
    if not event.repeat { click_by_key() }
  } else {
    move_by_key(gestures.key(event, 1.0, 1.0) else return)
  }

  event.prevent_default()
}

// This begins a line or ends it. Otherwise it holds up the magnet, or flips one that's already up.
fn click_by_key() {
  if not @is_bending {
    if @world.tool.position() is none { @world.move_tool(middle) } else { @world.flip_magnet() }
  } else if @drawn_by == :keys {
    finish_bending()
  } else {
    @drawn_by = :keys
    move_torch(Vec2.zero())
  }
}

// An arrow's motion is the wall's, which goes the other way from the arrow.
fn move_by_key(motion: gestures.Motion) {
  uv_moved = vec2(F32(motion.dx), F32(motion.dy))
  if @is_bending { return move_torch(-uv_moved / 2) }
  @world.move_lens(uv_moved, F32(motion.scale), middle)
}

fn move_torch(uv_moved: Vec2) {
  @world.move_tool(((@world.tool.position() else middle) + uv_moved).map(saturate))
  if @drawn_by == :keys { @world.extend_line() }
}

pub fn escape() {
  if @is_bending { stop_bending() } else { @world.put_magnet_away() }
}

// ## The pointer in the small view

pub fn aim_lens(event: PointerEvent) {
  if is_bystander(event) { return }
  aspect = F32(max(event.width, 1.0) / max(event.height, 1.0))
  camera = lens.whole_sign(@world.layout, aspect)
  @world.aim_lens(lens.point_in(camera, uv_of(event, event.x, event.y)))
}
