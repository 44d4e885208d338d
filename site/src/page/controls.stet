// The bar of controls along the bottom of the page.
import icons { Icon }
import ../lens { Magnification }
import ../rules/gas { Gas }
import ../state/changes
import ../state/hanging
import ../state/scene
import ../state/settings
import ../state/torch
import ../state/your_own
import ../tube/signs { Sign }
import ../world { Pace }

pub view Controls() {
  <div class="controls">
    <TubeControls/>
    <SupplyControls/>
    <ViewControls/>
  </div>
}

view TubeControls() {
  <div class="group">
    <button class="primary torch" on.click={torch.toggle_bending(:new_sign)}>
      <Icon name={icons.flame}/>
      if torch.purpose == :new_sign { "Stop bending" } else { "Bend a tube" }
    </button>
    <button
      class="torch"
      disabled={scene.obstacle is not none}
      aria-describedby={if scene.obstacle is none { none } else { "obstacle" }}
      on.click={torch.toggle_bending(:addition)}
    >
      <Icon name={icons.plus}/>
      if torch.purpose == :addition { "Stop bending" } else { "Add a tube" }
    </button>
    <ShapeList/>
    <ChosenTube/>
    <select aria-label="Gas" value={scene.filling} on.change={hanging.refill(value)}>
      for filling in Gas.all { <option value={filling.name}>{filling.label}</option> }
    </select>
    <button
      class="brief"
      title="Remove"
      disabled={scene.tube_count == 1}
      on.click={changes.remove_tube()}
    >
      <Icon name={icons.trash_2}/><span>"Remove"</span>
    </button>
    <button
      class="brief"
      title="Undo"
      disabled={not changes.can_undo}
      on.click={changes.take_back()}
    >
      <Icon name={icons.undo_2}/><span>"Undo"</span>
    </button>
  </div>
}

// The list's value is a ready-made sign, or none for "Your own".
view ShapeList() {
  live listed: Sign? = if hanging.shape is :ready_made(sign) { sign } else { none }

  <select
    aria-label="Shape"
    value={@listed}
    on.change={if value is some(sign) { hanging.hang_ready_made(sign) } else { hanging.hang_own() }}
  >
    if hanging.shape == :own or your_own.layout is not none { <option value="">"Your own"</option> }
    for sign in Sign.all { <option value={sign.name}>{sign.label}</option> }
  </select>
}

view ChosenTube() {
  <div class="chosen">
    <select aria-label="Tube" value={scene.chosen_tube} on.change={scene.choose(value)}>
      for index, is_lit in scene.are_lit key index {
        <option value="{index}">"Tube {index + 1}{if is_lit { "" } else { " off" }}"</option>
      }
    </select>
    <label>
      <span>"Lit"</span>
      <input
        type="checkbox"
        role="switch"
        checked={scene.are_lit[scene.chosen_tube]}
        on.change={scene.set_lit(checked)}
      />
    </label>
  </div>
}

view SupplyControls() {
  <div class="group supply">
    <label class="power">
      <span>"Power"</span>
      <input
        type="checkbox"
        role="switch"
        checked={settings.dials.is_on}
        on.change={settings.set_power(checked)}
      />
    </label>
    <label class="dial">
      <span>"Voltage " <b>"{settings.volts.with_commas()} V"</b></span>
      <input
        type="range"
        aria-label="Voltage"
        aria-valuetext="{settings.volts} volts"
        min="50"
        max="150"
        value={settings.dials.voltage}
        on.input={settings.set_voltage(value)}
      />
    </label>
    <label class="dial">
      <span>"Pressure " <b>"{settings.dials.pressure} torr"</b></span>
      <input
        type="range"
        aria-label="Pressure"
        min="6"
        max="20"
        value={settings.dials.pressure}
        on.input={settings.set_pressure(value)}
      />
    </label>
  </div>
}

view ViewControls() {
  <div class="group">
    <div class="segmented" role="group" aria-label="Magnification">
      for level in Magnification.all {
        <button
          aria-pressed={scene.magnification == level}
          on.click={settings.choose_magnification(level)}
        >
          {level.label}
        </button>
      }
    </div>
    <div class="segmented" role="group" aria-label="Pace">
      for pace in Pace.all {
        <button aria-pressed={settings.pace == pace} on.click={settings.set_pace(pace)}>
          {pace.label}
        </button>
      }
    </div>
  </div>
}
