// The page: it steps the world 60 times a second, and draws it on each frame.
import browser
import gpu
import graphics
import page
import shading { vec2 }
import widgets/toasts
import ./draw/painter { Painter }
import ./motion/circuit { Circuit }
import ./motion/discharge { Discharge }
import ./motion/walls
import ./page/controls
import ./page/labels
import ./page/notes
import ./rules/plasma { Plasma }
import ./stage { Box, Stage }
import ./state/keyboard
import ./state/pointer
import ./state/scene
import ./state/settings
import ./state/your_own
import ./world { step_seconds }

// Charge and energy only change hands inside the functions whose claims account for them. These
// cover the whole page, including any code that's added later.
claim never uses Plasma.move_electron except [Discharge.move_electron, Discharge.follow_one_near]
claim never uses Plasma.strike except [Discharge.move_electron]
claim never uses Plasma.absorb except [Discharge.move_electron]
claim never uses Plasma.release except [Discharge.spark, Discharge.emit]
claim never uses Plasma.neutralize except [Discharge.move_ion]
claim never uses Plasma.creep except [walls.leak]

// Between steps, no electron flies or is released.
claim never uses Discharge.move_electron except [Discharge.step]
claim never uses Plasma.release except [Discharge.step]

// No tube runs outside its circuit, where a link's cathode could be given a supply of its own.
claim never uses Discharge.step except [Circuit.step]

// Nothing is saved without first looking for what another tab has saved.
claim before your_own.save(_) { your_own.catch_up called }
claim never uses Storage.set except [your_own.save]

var large_view: HTMLCanvasElement? = none
var small_view: HTMLCanvasElement? = none
var has_gpu: Bool? = none

// A browser may take its GPU away, as after a long sleep, and then have none for a while.
task find_gpu {
  loop {
    @has_gpu = await gpu.start()
    if @has_gpu == true {
      await gpu.lost()
      @has_gpu = none
    }

    await sleep(2s)
  }
}

task play {
  run while @has_gpu == true and @large_view is some(large) and @small_view is some(small)

  var painter = Painter()
  var last_frame = await Window.next_frame(), unspent = step_seconds / 4
  loop {
    now = await Window.next_frame()

    // Steps are all the same length. A hidden tab gets no frames, so the gap is limited.
    unspent = min(unspent + F32(now - last_frame) / 1000, 2.25 * step_seconds)
    last_frame = now
    graphics.resize_to_display(large)
    graphics.resize_to_display(small)
    scene.resize(measure_stage())
    while unspent >= step_seconds {
      scene.step(settings.dials, settings.pace)
      unspent -= step_seconds
    }

    painter.paint(scene.world, large, small)
  }
}

// A panel's size depends on its words as well as on the window, so they're measured for each frame.
fn measure_stage() -> Stage {
  window = box_of("#lens") else panic("the large view is missing")
  Stage {
    size: window.high.max(vec2(1, 1)),
    panels: ["header", "aside", ".controls"].filter_map(box_of),
  }
}

fn box_of(selector: Str) -> Box? {
  rect = try page.rect(selector)
  low = vec2(F32(rect.x), F32(rect.y))
  Box { low, high: low + vec2(F32(rect.width), F32(rect.height)) }
}

view Page() {
  <main class="dark" on.keydown.escape={keyboard.escape()}>
    <LargeView/>
    if @has_gpu == true { <labels.Labels/> }
    <notes.Heading/>
    <aside><SmallView/><notes.Ledger/></aside>
    <controls.Controls/>
    <toasts.ToastList/>
    if @has_gpu == false {
      <p role="alert">"This page needs a browser that has WebGPU."</p>
    }
  </main>
}

view LargeView() {
  <canvas
    id="lens"
    role="application"
    tabindex="0"
    aria-label="The inside of the tube, magnified, where electrons strike atoms and light them"
    aria-describedby="keyboard-advice"
    on.mount={@large_view = element}
    on.pointerdown={pointer.press(event)}
    on.pointermove={pointer.move(event)}
    on.pointerup={pointer.lift(event)}
    on.pointercancel={pointer.cancel(event)}
    on.pointerleave={pointer.leave()}
    on.wheel.prevent={pointer.turn_wheel(event)}
    on.keydown={keyboard.press(event)}
    on.blur={pointer.leave()}
  ></canvas>
}

view SmallView() {
  <canvas
    id="sign"
    role="img"
    aria-label="The whole sign, with a frame around the part that's magnified"
    on.mount={@small_view = element}
    on.pointerdown={pointer.aim_lens(event)}
    on.pointermove={if event.pressure > 0.0 { pointer.aim_lens(event) }}
  ></canvas>
}
