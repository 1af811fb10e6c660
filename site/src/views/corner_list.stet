// Every corner's verdict at a glance.
import ../drawing/words { seconds }
import ../rules/study { Turn }
import ../rules/verdict { is_quick }
import ../state/focus
import ../state/session
import ./banking { RestoreButton }
import ./parts { LineChip, TurnNumber }
import ./slider { Slider }

pub view CornerList() {
  live turns = session.study.turns
  live choices = @turns.count(turn => turn.verdict(session.tolerance) == :choice)

  <h2 class="headline">
    "{@choices} of {@turns.size.with_noun("corner", "corners")} {if @choices == 1 or @turns.size == 1 { "rewards" } else { "reward" }} more than one line"
  </h2>
  <ToleranceSlider/>
  <ul class="corners">
    for turn in @turns key turn.number { <li><CornerRow turn={turn}/></li> }
  </ul>
  <RestoreButton/>
}

pub view ToleranceSlider() {
  <label class="slider">
    <span>"Equally quick means within " <strong>"{seconds(session.tolerance)} s"</strong></span>
    <Slider
      id="tolerance-slider"
      aria-label="Equally quick within"
      aria-valuetext="{seconds(session.tolerance)} seconds"
      least={20}
      most={500}
      step={10}
      figure={session.tolerance}
      on.slide={session.set_tolerance(value)}
      on.abandon={session.set_tolerance(value)}
    />
  </label>
}

view CornerRow(turn: Turn) {
  live verdict = turn.verdict(session.tolerance)
  live banking = session.banking[turn.number - 1]
  live quick = turn.lines.filter(line => is_quick(line, turn.lines, session.tolerance))

  <button
    class="plain corner is-{@verdict.name}"
    id="corner-{turn.number}"
    on.click={focus.show_turn(turn)}
  >
    <TurnNumber turn={turn}/>
    <span class="shape">
      {turn.corner.shape()}
      if @banking > 0 { <span class="muted">", banked {@banking}°"</span> }
    </span>
    <span class="verdict">{@verdict.title}</span>
    <span class="quick">
      match @verdict {
        :flat_out => "Flat out"
        :one_line => if turn.lines.first() is some(line) { <LineChip name={line.name}/> }
        :choice => for i, line in @quick key i { <LineChip name={line.name}/> }
      }
    </span>
  </button>
}
