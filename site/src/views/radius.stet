// The slider that tightens or opens a corner.
import ../rules/limits { radius_limit }
import ../rules/study { Turn }
import ../state/changes
import ../state/session
import ./slider { Slider }

pub view RadiusControl(turn: Turn) {
  if session.day.circuit is :built_in(_) {
    <p class="radius note">"Copy this circuit to change a corner's radius."</p>
  } else if session.radius_of(turn.corner) is some(meters) {
    <RadiusSlider turn={turn} meters={meters}/>
  }
}

const sliding_keys: List<Text> = [
  "ArrowLeft", "ArrowRight", "ArrowUp", "ArrowDown", "PageUp", "PageDown", "Home", "End",
]

// Where the slider is being held. A shortcut can open another corner before it's let go.
data Hold { turn: Int, meters: Int }

// Driving the laps again takes a moment, so it waits until the slider is let go. The browser
// reports a change at every step of a held key, so there it waits for the key. The slider has no
// `key`, so that it keeps the focus when its corner is renumbered.
view RadiusSlider(turn: Turn, meters: Int) {
  var hold: Hold? = none
  var is_key_down = false
  live shown = if @hold is some(hold) and hold.turn == turn.number { hold.meters } else { meters }

  // The browser says nothing when it's let go where it was, so that isn't kept as a hold.
  fn hold_at(to: Int) {
    @hold = if to == meters { none } else { Hold { turn: turn.number, meters: to } }
  }

  fn let_go() {
    to = copy @shown
    (@hold, @is_key_down) = (none, false)
    if to == meters { return }
    changes.set_radius(turn, to)

    // The table above it may have grown.
    Window.scroll_into_view("radius")
  }

  <label class="slider radius" id="radius">
    <span>"Radius " <strong>"{@shown} m"</strong></span>
    <Slider
      id="radius-slider"
      aria-label="Radius"
      aria-valuetext="{@shown} meters"
      least={radius_limit.least}
      most={radius_limit.most}
      figure={@shown}
      subject={turn.number}
      on.slide={hold_at(value)}
      on.let_go={if not @is_key_down { let_go() }}
      on.abandon={@hold = none}
      on.keydown={if sliding_keys.has(event.key) { @is_key_down = true }}
      on.keyup={if sliding_keys.has(event.key) { let_go() }}
      on.blur={let_go()}
    />
    <small>"Letting go saves it, and the same test day is driven again."</small>
  </label>
}
