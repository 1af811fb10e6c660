// The bar above the map. It chooses the two laps, or names the driving lines that are shown
// instead.
import icons { Icon }
import ../drawing/words { lap_time, seconds }
import ../rules/lap { Lap }
import ../rules/study { Turn }
import ../state/focus
import ../state/pair { Side }
import ../state/racers
import ../state/session
import ./parts { LineChip }

pub view Pickers() {
  if racers.are_lines and focus.turn is some(turn) {
    <LineKey turn={turn}/>
  } else {
    <PairPickers/>
  }
}

view LineKey(turn: Turn) {
  <div class="pickers key">
    <span class="muted">"A good lap on each line through turn {turn.number}:"</span>
    for n, line in turn.lines key n { <LineChip name={line.name}/> }
  </div>
}

view PairPickers() {
  live difference = pair.b.ms() - pair.a.ms()

  <div class="pickers">
    <Picker side={:a}/>
    <button
      class="ghost icon"
      aria-label="Swap the laps"
      data-tip="Swap the laps"
      on.click={pair.swap()}
    >
      <Icon name={icons.arrow_left_right}/>
    </button>
    <Picker side={:b}/>
    <p class="outcome" role="status">
      if pair.a.number == pair.b.number {
        "That's the same lap twice."
      } else if @difference == 0 {
        "A dead heat."
      } else {
        "B is "
        <strong>"{seconds(@difference)} s"</strong>
        if @difference > 0 { " slower" } else { " quicker" }
      }
    </p>
  </div>
}

view Picker(side: Side) {
  live laps = session.study.laps

  <label class="picker lap-{side.name}">
    <span class="lap-letter" aria-hidden="true">{side.letter}</span>
    <select
      aria-label="Lap {side.letter}"
      value={pair.position(side)}
      on.change={pair.choose(side, value)}
    >
      <optgroup label="Clean laps">
        for i in session.study.ranking { <option value={i}>{describe(@laps[i])}</option> }
      </optgroup>
      if session.study.ranking.size < @laps.size {
        <optgroup label="Left out of the best times">
          for i in 0..@laps.size if not @laps[i].is_clean() {
            <option value={i}>{describe(@laps[i])}</option>
          }
        </optgroup>
      }
    </select>
  </label>
}

fn describe(lap: Lap) -> Text {
  remark = if lap.incident is some(incident) { " · {incident.offense.name}" } else { "" }
  "{lap_time(lap.ms())} · Lap {lap.number} · {lap.driver}{remark}"
}
