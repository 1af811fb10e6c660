// The controls that change the circuit, and the notice for when those changes can't be read.
import widgets/dialog
import ../rules/circuits { Circuit }
import ../rules/limits { banking_limit }
import ../rules/study { Turn }
import ../simulation/banking { Degrees }
import ../state/changes
import ../state/design
import ../state/session
import ./slider { Slider }

// Driving the laps again takes a moment, so it waits until the slider is let go.
pub view BankingSlider(turn: Turn) {
  var dragged_to: Int? = none
  live banking: Int = session.banking[turn.number - 1]
  live shown = @dragged_to else @banking

  fn let_go() {
    degrees = @dragged_to.take() else return
    if degrees == @banking { return }
    if Degrees.of(degrees) is some(valid) { changes.set_banking(turn, valid) }
  }

  <label class="slider banking">
    <span>"Bank the outside by " <strong>"{@shown}°"</strong></span>
    <Slider
      id="banking-slider"
      aria-label="Banking"
      least={banking_limit.least}
      most={banking_limit.most}
      figure={@shown}
      on.slide={@dragged_to = value}
      on.let_go={let_go()}
      on.abandon={@dragged_to = none}
      on.blur={@dragged_to = none}
    />
    <small>"The longer way round gets more grip, and the same laps are driven again."</small>
  </label>
}

pub view RestoreButton() {
  fn restore(take circuit: Circuit) {
    if await dialog.confirm(
      "Undo your banking on {circuit.title}?",
      accept: "Undo it",
      is_destructive: true,
    ) {
      changes.restore_banking(circuit)
    }
  }

  if session.day.circuit is :built_in(circuit)
      and design.is_changed(circuit)
      and not design.is_unreadable {
    <button on.click={await restore(circuit)}>"Restore the original banking"</button>
  }
}

pub view UnreadableNotice() {
  if design.is_unreadable {
    in_use = if design.is_original { "the original" } else { "this tab’s unsaved" }
    <p class="unreadable alert warning" role="alert">
      "Your saved banking couldn’t be read, so {in_use} banking is in use. Banking a corner will replace what was saved."
    </p>
  }
}
