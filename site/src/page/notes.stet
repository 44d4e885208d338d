// What's written over the picture: the title, the key, and the balance of charge.
import ../state/scene
import ../state/torch
import ../tube/layout { Obstacle }
import ./key { electronvolts }

pub view Heading() {
  <header class={scene.filling.name}>
    <h1>"Inside the Neon"</h1>
    // Nothing in the key is on the wall while a tube is being bent, so it makes room.
    if not torch.is_bending { <key.Key/> }
    <div class="advice" class.bending={torch.is_bending}>
      <Advice/>
      if scene.obstacle is some(why) { <p id="obstacle" role="status">{reason(why)}</p> }
      <KeyboardAdvice/>
    </div>
  </header>
}

table reason(obstacle: Obstacle) -> Str {
  :too_many_tubes   => "Eight tubes is the most that a sign can have."
  :too_little_glass => "Too little glass is left to add a tube."
}

view Advice() {
  live followed = scene.world.followed()
  live deeds = scene.world.discharge().deeds

  if torch.glass_left is some(percent) {
    <p class="task">
      if torch.purpose == :addition { "Draw another line" } else { "Draw one long line" }
      " on the wall, and let go to light it. Glass left: {percent}%"
    </p>
  } else if @followed is some(electron) {
    <p class="task">
      "This electron has " <b>{electronvolts(electron.energy)}</b> "."
      <br/>
      "It has lit {@deeds.atoms_lit.with_noun("atom", "atoms")}, "
      "and freed {@deeds.electrons_freed.with_noun("electron", "electrons")}."
    </p>
  } else if scene.magnification == :sign {
    <p>"The pointer is a magnet. Choose Bands, or scroll or pinch, to look inside the tube."</p>
  } else {
    <p>
      "The pointer is a magnet, and a click flips it. Drag to move, and scroll or pinch to zoom."
    </p>
  }
}

// notes.css shows this only while the keyboard is in use in the large view.
view KeyboardAdvice() {
  <p id="keyboard-advice">
    if torch.glass_left is some(percent) {
      "Arrows move the torch. Enter begins the line, and Enter again lights it. "
      "Glass left: {percent}%"
    } else {
      "Arrows move, and + and − zoom. "
      "Enter holds up the magnet or flips it, and Escape puts it away."
    }
  </p>
}

pub view Ledger() {
  var balance = scene.world.circuit.balance()

  // The figures change at every step, which is too fast to read.
  task recount {
    loop {
      await sleep(250ms)
      @balance = scene.world.circuit.balance()
    }
  }

  <dl aria-label="The balance of charge">
    <dt>"Charge in gas"</dt><dd>{signed(@balance.gas)}</dd>
    <dt>"On the walls"</dt><dd>{signed(@balance.glass)}</dd>
    <dt>"Out by the wires"</dt><dd>{signed(@balance.wires)}</dd>
    <dt class="total">"Total"</dt>
    <dd class="total">{signed(@balance.gas + @balance.glass + @balance.wires)}</dd>
  </dl>
}

fn signed(charge: Int) -> Text {
  sign = if charge > 0 { "+" } else if charge < 0 { "−" } else { "" }
  "{sign}{charge.abs().with_commas()}"
}

expect [1200, 0, -3].map(signed) == ["+1,200", "0", "−3"]
