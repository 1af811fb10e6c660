// The slider that tightens or opens a corner, and the notice for when a radius isn't used.
import ../drawing/faults { words_for }
import ../rules/limits { radius_limit }
import ../rules/study { Turn }
import ../state/radius
import ../state/session

pub view RadiusControl(turn: Turn) {
  if session.day.circuit is :built_in(_) {
    <p class="radius note">"Copy this circuit to change a corner's radius."</p>
  } else if radius.of(turn.corner) is some(meters) {
    <RadiusSlider turn={turn} meters={meters}/>
  }
  <RadiusNotice/>
}

// Driving the laps again takes a moment, so it waits until the slider is let go.
view RadiusSlider(turn: Turn, meters: Int) {
  var dragged_to: Int? = none
  live shown = @dragged_to else meters

  fn finish_at(to: Int) {
    @dragged_to = none
    radius.set(turn.corner, to)
  }

  <label class="slider radius">
    <span>"Radius " <strong>"{@shown} m"</strong></span>
    <input
      type="range"
      aria-label="Radius"
      aria-valuetext="{@shown} meters"
      min={radius_limit.least}
      max={radius_limit.most}
      value={@shown}
      on.input={@dragged_to = value}
      on.change={finish_at(value)}
      on.blur={@dragged_to = none}
    />
    <small>"Letting go saves it, and the same test day is driven again."</small>
  </label>
}

pub view RadiusNotice() {
  if radius.refusal is some(refusal) {
    <p class="alert warning" role="alert">
      match refusal {
        :not_kept => "That radius couldn’t be saved, so it isn’t in use."
        :breaks_limit(fault, tried) =>
          "That radius would break a limit, so it isn’t in use. {words_for(fault, tried)}"
      }
    </p>
  }
}
