// The sliders that set the open corner's radius and banking.
import ../rules/limits { Limit, banking_limit, radius_limit }
import ../rules/study { Turn }
import ../simulation/banking { Degrees }
import ../state/changes
import ../state/session
import ./notice { RefusalNotice }
import ./slider { Slider }

// The two sliders behave alike, except in these ways.
// - `waits_for_key`: a held key is one change, and not one for each step.
// - `saves_on_blur`: a figure that's held when the focus leaves is saved, and not dropped.
// - `keeps_focus`: it still has the focus after another corner opens, or its own is renumbered.
table Manner | waits_for_key: Bool | saves_on_blur: Bool | keeps_focus: Bool {
  radius     | true                | true                | true
  banking    | false               | false               | false
}

pub view RadiusControl(turn: Turn) {
  if session.day.circuit is :built_in(_) {
    <p class="radius note">"Copy this circuit to change a corner's radius."</p>
  } else if session.radius_of(turn.corner) is some(meters) {
    <label class="slider radius" id="radius">
      <SettingSlider
        id="radius-slider"
        aria-label="Radius"
        spoken_unit="meters"
        manner={:radius}
        limit={radius_limit}
        turn={turn.number}
        saved={meters}
        on.set={
          changes.set_radius(turn, value)

          // The table above it may have grown.
          Window.scroll_into_view("radius")
        }
      >
        view caption(shown) { "Radius " <strong>"{shown} m"</strong> }
      </SettingSlider>
      <small>"Letting go saves it, and the same test day is driven again."</small>
    </label>
  }
  <RefusalNotice about={:radius}/>
}

pub view BankingControl(turn: Turn) {
  <label class="slider banking">
    <SettingSlider
      id="banking-slider"
      aria-label="Banking"
      manner={:banking}
      limit={banking_limit}
      turn={turn.number}
      saved={session.banking[turn.number - 1]}
      on.set={if Degrees.of(value) is some(degrees) { changes.set_banking(turn, degrees) }}
    >
      view caption(shown) { "Bank the outside by " <strong>"{shown}°"</strong> }
    </SettingSlider>
    <small>"The longer way round gets more grip, and the same laps are driven again."</small>
  </label>
  <RefusalNotice about={:banking}/>
}

const sliding_keys: List<Text> = [
  "ArrowLeft", "ArrowRight", "ArrowUp", "ArrowDown", "PageUp", "PageDown", "Home", "End",
]

// Driving the laps again takes a moment, so a figure is only shown until the slider is let go.
view SettingSlider(
  id: Literal,
  spoken_unit: Str? = none,
  manner: Manner,
  limit: Limit,
  turn: Int,
  saved: Int,
  caption: view(Int),
  on.set: Int,
  ...input,
) {
  var held: Int? = none
  live shown = @held else saved

  // The browser lets go after every step of a held key, so the slider has to watch the key itself.
  var is_key_down = false

  fn is_awaited(event: KeyEvent) -> Bool { manner.waits_for_key and sliding_keys.has(event.key) }

  fn let_go() {
    @is_key_down = false
    if @held.take() is some(figure) and figure != saved { on.set(figure) }
  }

  <span>caption(@shown)</span>
  <Slider
    key={if manner.keeps_focus { 0 } else { turn }}
    id={id}
    aria-valuetext={spoken_unit.map(unit => "{@shown} {unit}")}
    least={limit.least}
    most={limit.most}
    figure={@shown}
    subject={turn}
    on.slide={@held = value}
    on.let_go={if not @is_key_down { let_go() }}
    on.abandon={@held = none}
    on.new_subject={@held = none}
    on.keydown={if is_awaited(event) { @is_key_down = true }}
    on.keyup={if is_awaited(event) { let_go() }}
    on.blur={if manner.saves_on_blur { let_go() } else { @held = none }}
    ...
  />
}
