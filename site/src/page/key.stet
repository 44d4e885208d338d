// The key, which has a likeness of each thing in the picture.
import icons { Icon }
import ../rules/gas { Energy }
import ../state/scene

// This outlasts the view, so that in a large window a folded key doesn't come back after a bend.
var is_open_in_large = true

// The key starts open in a large window and folded in a small one, so each has its own button, and
// the style sheet shows one. In a small window the key may have to scroll, so the keyboard can
// reach it.
pub view Key() {
  var is_open_in_small = false

  <Fold window="large" is_open={edit @is_open_in_large}/>
  <Fold window="small" is_open={edit @is_open_in_small}/>
  <section
    id="key"
    aria-label="What's in the picture"
    class.open-in-large={@is_open_in_large}
    class.open-in-small={@is_open_in_small}
    tabindex={if @is_open_in_small { 0 } else { none }}
  >
    <Entries/>
    <small>"Thicker gas takes more volts."</small>
  </section>
}

view Fold(window: Literal, edit is_open: Bool) {
  <button
    class="small in-{window}"
    aria-expanded={@is_open}
    aria-controls="key"
    on.click={@is_open = not @is_open}
  >
    "Key"
    <Icon name={if @is_open { icons.chevron_up } else { icons.chevron_down }}/>
  </button>
}

view Entries() {
  live filling = scene.filling

  <ul>
    <Entry words="An electron, speeding up along the tube">
      <path class="electron trail" d="M-10 3 4-1"/>
      <circle class="electron" cx="5" cy="-1.3" r="2.2"/>
    </Entry>
    <Entry words="A plain atom of {@filling.name}"><circle class="atom" r="4"/></Entry>
    <Entry words="A glowing atom, lit by a strike of {electronvolts(@filling.glow_energy)}">
      <circle class="glow" r="4.5"/>
    </Entry>
    <Entry words="An ion, which lost an electron at {electronvolts(@filling.ion_energy)}">
      <circle class="ion" r="5.5"/>
      <path class="ion" d="M-3 0h6M0-3v6"/>
    </Entry>
    <Entry words="Light, leaving a glowing atom">
      <path class="light" d="M-11 0h2l2-2 2.5 5 3-7 3 8 3-7 2.5 5 2-2h2"/>
    </Entry>
    <Entry words="Plus and minus charges on the glass">
      <path class="glass" d="M-12-6h24M-12 6h24"/>
      <path class="ion" d="M-9 0h6M-6-3v6"/>
      <path class="electron" d="M3 0h6"/>
    </Entry>
    <Entry words="The magnet's field, going in or out">
      <path class="field" d="M-9-3l6 6M-9 3l6-6"/>
      <circle class="field" cx="6" r="1.5"/>
    </Entry>
  </ul>
}

view Entry(words: Str, children: view()) {
  <li><svg viewBox="-12 -7 24 14" aria-hidden="true">children()</svg>{words}</li>
}

pub fn electronvolts(energy: Energy) -> Text { "{gas.in_electronvolts(energy).to_fixed(1)} eV" }
