import ./helpers/samples

const corner = samples.bent([vec2(0, 0), vec2(200, 0), vec2(200, 100)])
const sign = samples.alone(corner)

fn settle(edit lens: Lens, seconds: Int = 3) {
  for _ in 0..seconds * 10 { lens.step(sign, corner, 0.1) }
}

test "left alone, the lens follows the tube to the anode and comes back" {
  var lens = Lens(corner)
  settle(edit lens, seconds: 150)
  expect lens.center.x.is_near(200, 1) and lens.center.y > 60
  settle(edit lens, seconds: 150)
  expect lens.center.x < 100 and lens.center.y.is_near(0, 0.1)
}

test "what's under the pointer stays there during a zoom" {
  var lens = Lens(corner)
  lens.resize(Stage { size: vec2(1200, 600) }, sign)
  uv = vec2(0.8, 0.6)
  before = point_in(lens.camera(), uv)
  lens.zoom(2, uv)
  for _ in 0..30 {
    lens.step(sign, corner, 0.1)
    expect (point_in(lens.camera(), uv) - before).length() < 0.01
  }

  expect lens.span.is_near(30, 0.01) and lens.magnification() == :atoms
}

test "a pinch zooms in on what's between the fingers" {
  var lens = Lens(corner)
  lens.magnify(:sign, sign, corner)
  settle(edit lens)
  uv = vec2(0.75, 0.3)
  before = point_in(lens.camera(), uv)

  // Each move of a pinch is both a drag and a zoom.
  for _ in 0..30 {
    lens.drag(vec2(0, 0))
    lens.zoom(1.05, uv)
    lens.step(sign, corner, 1.0 / 60.0)
  }

  settle(edit lens)
  expect (point_in(lens.camera(), uv) - before).length() < 0.01
}

// These are small enough that the lens never reaches the edge of where it may go.
type Move = drag(i8, i8) | zoom(i8) | wait
type Gesture = List<Move> where it.size <= 10

test "through any mix of dragging and zooming, the wall stays under the pointer" (
  gesture: Gesture,
) {
  var lens = Lens(corner), uv = vec2(0.7, 0.4)
  lens.resize(Stage { size: vec2(900, 600) }, sign)
  lens.look_at(vec2(100, 50))
  settle(edit lens)
  held = point_in(lens.camera(), uv)
  for move in gesture {
    match move {
      :drag(x, y) => {
        uv += vec2(F32(x), F32(y)) / 4000
        lens.drag(vec2(F32(x), F32(y)) / 4000)
      }
      :zoom(amount) => lens.zoom(1 + F32(amount) / 2000, uv)
      :wait => lens.step(sign, corner, 0.05)
    }

    expect (point_in(lens.camera(), uv) - held).length() < 0.01
  }

  settle(edit lens)
  expect (point_in(lens.camera(), uv) - held).length() < 0.01
}

test "the sign can't be dragged or zoomed away" {
  var lens = Lens(corner)
  lens.drag(vec2(50, 50))
  lens.zoom(0.0001, vec2(0.5, 0.5))
  settle(edit lens)
  expect (point_in(lens.camera(), vec2(0.9, 0.9)) - sign.bounds().top_left).length() < 1
  expect lens.span.is_near(most_span, 1)
}

test "the whole sign fits a wide window and a tall one" {
  var lens = Lens(corner)
  lens.resize(Stage { size: each(vec2(300, 600), vec2(1500, 600)) }, sign)
  lens.magnify(:sign, sign, corner)
  settle(edit lens)
  camera = lens.camera()
  expect corner.joints.all(joint => camera.project(joint.point).xy().max_abs_component() < 0.9)
}

test "even the shortest tube is seen from afar when the whole sign is asked for" {
  stub = samples.straight(64)
  var lens = Lens(stub)
  lens.resize(Stage { size: vec2(1500, 600) }, samples.alone(stub))
  lens.magnify(:sign, samples.alone(stub), stub)
  expect lens.magnification() == :sign
}
