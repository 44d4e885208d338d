// Which sign is hung: a ready-made one, or the person's own.
import ../rules/gas { Gas }
import ../tube/layout { Layout }
import ../tube/pattern { Pattern }
import ../tube/signs { Sign }
import ./scene
import ./your_own { OwnSign }

pub type Shape = ready_made(Sign) | own

pub var shape = Shape.ready_made(:cocktail)

// Where the hung sign was drawn, if that's known.
pub live bench = if @shape == :own { your_own.bench } else { none }

pub fn hang(hung: Shape, take layout: Layout, chosen: Size = 0) {
  @shape = hung
  scene.hang(layout, chosen: chosen)
}

pub fn hang_ready_made(sign: Sign) { hang(:ready_made(sign), sign.layout(scene.filling)) }

pub fn hang_own() {
  your_own.catch_up()
  hang(:own, your_own.layout else return)
}

pub fn refill(filling: Gas) {
  your_own.catch_up()
  scene.refill(filling)
  if @shape == :own {
    your_own.save(OwnSign { pattern: Pattern.of(scene.world.layout), bench: @bench })
  }
}
