// The part of the sign that's in the large view. Left alone, the lens glides along the chosen
// tube.
import shading { Camera2d, Vec2, vec2 }
import ./draw/gauge
import ./stage { Stage }
import ./tube/layout { Layout }
import ./tube/tube { Tube, radius }

pub table Magnification | label: Str {
  sign                  | "Sign"
  bands                 | "Bands"
  atoms                 | "Atoms"
  electron              | "One electron"
}

// A span is how much of the wall the shorter side of the window shows.
const least_span: F32 = 9
const atoms_span: F32 = 24
pub const bands_span: F32 = 60
const bending_span: F32 = 520
const most_span: F32 = 900

// A sign that's being added to has at least this much bare wall in sight around it.
const least_spare: F32 = 48

const tour_start: F32 = 36
const tour_speed: F32 = 1.6

// The lens is gliding along the tube, or is keeping the whole sign in sight, or has been put
// somewhere, or is chasing one electron.
type Mode = touring(distance: F32) | fitted | placed | following

// The center and the span ease toward their goals.
pub type Lens {
  pub readonly center: Vec2,
  pub readonly span: F32 = bands_span,
  pub readonly goal_center: Vec2,
  goal_span: F32 = bands_span,
  pub readonly stage: Stage = Stage {},
  mode: Mode = :touring(tour_start),
}

pub fn Lens.new(tube: Tube) -> Lens {
  center = viewpoint(tube, tour_start, bands_span)
  Lens { center, goal_center: center }
}

pub spec fn Lens.is_fitted(self) -> Bool { @mode == :fitted }

// Says that nothing but the window and its panels has changed.
pub spec fn Lens.stays_as(self, before: Lens) -> Bool {
  identical(self, Lens { ..before, stage: @stage })
}

pub fn Lens.resize(edit self, stage: Stage, sign: Layout) {
  // A lens that someone has moved stays where it was put.
  claim old @is_fitted() or @stays_as(old self)

  if stage == @stage { return }
  @stage = stage
  if @mode == :fitted { @fit(sign) }
}

pub fn Lens.fit(edit self, sign: Layout) {
  @head_for(@stage.fit(sign))
  @mode = :fitted
}

fn Lens.head_for(edit self, camera: Camera2d) {
  (@goal_center, @goal_span) = (point_in(camera, vec2(0.5, 0.5)), min(camera.size.x, camera.size.y))
}

pub fn Lens.camera(self) -> Camera2d { camera_around(@center, @span, @stage.aspect()) }

fn Lens.goal_camera(self) -> Camera2d { camera_around(@goal_center, @goal_span, @stage.aspect()) }

// The setting that the lens is nearest to.
pub fn Lens.magnification(self) -> Magnification {
  if @mode == :following { return :electron }
  if @mode == :fitted { return :sign }
  if @goal_span < 36 { :atoms } else if @goal_span < 110 { :bands } else { :sign }
}

// Here and below, `tube` is the one of the sign's that's toured.
pub fn Lens.step(edit self, sign: Layout, tube: Tube, seconds: F32) {
  if @mode is :touring(distance) {
    // The tour goes to the anode and back.
    length = F32(tube.length())
    along = length - (length - distance).abs()
    @goal_center = viewpoint(tube, along, @goal_span)
    if sign.parts.size > 1 {
      @goal_center = kept_over(tube.point_at(vec2(along, 0)), @goal_center)
    }

    @mode = :touring((distance + tour_speed * @goal_span / bands_span * seconds) % (2 * length))
  }

  // The sign can't be dragged out of reach.
  if @mode != :fitted {
    bounds = sign.bounds(margin: @goal_span * 0.4)
    low = bounds.top_left - @offset()
    @goal_center = @goal_center.max(low).min(low + bounds.size)
  }

  // Both ease at the same rate, so that the point that's being zoomed on holds still.
  ease = min(seconds * 6, 1)
  @center = @center.mix(@goal_center, ease)
  @span += (@goal_span - @span) * ease
}

// Averaging a stretch of the tube leans the lens into a bend, so that more of the bend is in view.
fn viewpoint(tube: Tube, along: F32, span: F32) -> Vec2 {
  var sum = Vec2.zero()
  for step in -1..=1 {
    sum += tube.point_at(vec2((along + F32(step) * span * 0.9).clamp(0, F32(tube.length())), 0))
  }

  sum / 3
}

// Among several tubes the lens only leans as far as the wall, or it might seem to be on another.
fn kept_over(middle: Vec2, wanted: Vec2) -> Vec2 {
  middle.mix(wanted, F32(radius) / max((wanted - middle).length(), radius))
}

pub fn Lens.magnify(edit self, level: Magnification, sign: Layout, tube: Tube) {
  match level {
    :sign => @fit(sign)
    :bands => (@goal_span, @mode) = (bands_span, :touring(tube.along_nearest(@goal_center)))
    :atoms => (@goal_span, @mode) = (atoms_span, :touring(tube.along_nearest(@goal_center)))
    :electron => (@goal_span, @mode) = (atoms_span, :following)
  }
}

// Goes to the nearest part of a tube, and carries on there with what it was doing.
pub fn Lens.visit(edit self, tube: Tube) {
  if @mode is :touring(_) { @mode = :touring(tube.along_nearest(@goal_center)) }
  @goal_center = tube.point_nearest(@goal_center)
}

// Makes room to draw a new tube. It doesn't ease, since the drawing may begin at once.
pub fn Lens.stand_back(edit self) {
  (@span, @goal_span) = (bending_span, bending_span)
  @look_at(@center)
}

// Where the lens stood while a sign was drawn. In a window of the same size, going back there puts
// the tubes where they were drawn.
pub type Bench { center: Vec2, span: F32, window_size: Vec2 }

pub fn Lens.bench(self) -> Bench {
  Bench { center: @center, span: @span, window_size: @stage.size }
}

// Makes room to add a tube to a sign, from the sign's bench if it has one for this window.
pub fn Lens.stand_back_from(edit self, sign: Layout, bench: Bench?) {
  if bench is some(earlier) and earlier.window_size == @stage.size {
    (@goal_center, @goal_span) = (earlier.center, earlier.span)
  } else {
    spare = max(least_spare, sign.bounds().size.max_abs_component() / 8)
    @head_for(@stage.fit(sign, spare: spare, least_span: bending_span))
  }

  (@center, @span, @mode) = (@goal_center, @goal_span, :placed)
}

pub fn Lens.look_at(edit self, point: Vec2) { (@goal_center, @mode) = (point, :placed) }

pub fn Lens.chase(edit self, point: Vec2) { @goal_center = point - @offset() }

// The point on the wall where the lens holds an electron that it's following.
pub fn Lens.focus(self) -> Vec2 { @center + @offset() }

// How far that is from the center, which may be under a panel.
fn Lens.offset(self) -> Vec2 {
  if @mode != :following { return Vec2.zero() }
  scale = min(@stage.size.x, @stage.size.y) / @goal_span
  (@stage.room_for_ring(gauge.outer_radius * scale) - @stage.size / 2) / scale
}

// Here and below, a `uv` runs from (0, 0) to (1, 1) across the picture. A drag takes the goal along
// with it, so that a zoom that's under way keeps its aim.
pub fn Lens.drag(edit self, uv_moved: Vec2) {
  @center -= uv_moved * @camera().size
  @look_at(@goal_center - uv_moved * @goal_camera().size)
}

pub fn Lens.zoom(edit self, scale: F32, uv: Vec2) {
  anchor = point_in(@goal_camera(), uv)

  // It may have taken more than the usual limit to fit a long sign in.
  span = (@goal_span / scale).clamp(least_span, max(most_span, @goal_span))
  @look_at(anchor.mix(@goal_center, span / @goal_span))
  @goal_span = span
}

pub fn point_in(camera: Camera2d, uv: Vec2) -> Vec2 { camera.top_left + uv * camera.size }

// The small view's camera, which shows all of the sign with a margin.
pub fn whole_sign(sign: Layout, aspect: F32) -> Camera2d {
  bounds = sign.bounds(margin: 35)
  span = (bounds.size / proportions(aspect)).max_abs_component()
  camera_around(point_in(bounds, vec2(0.5, 0.5)), span, aspect)
}

fn camera_around(center: Vec2, span: F32, aspect: F32) -> Camera2d {
  size = proportions(aspect) * span
  Camera2d { top_left: center - size / 2, size }
}

fn proportions(aspect: F32) -> Vec2 { vec2(max(aspect, 1), max(1 / aspect, 1)) }
