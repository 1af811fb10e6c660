// The best times, and every lap of the day.
import fields
import extra/data_table
import ../drawing/words { lap_time, signed_seconds }
import ../rules/incidents { Incident }
import ../state/focus
import ../state/pair { Side }
import ../state/session

// `rank` is none for a lap that's left out of the best times.
data LapRow { rank: Int?, lap: Int, driver: Text, ms: Int }
LapRow is fields.Fields

const columns = [
  data_table.column("rank", "Rank", numeric: true),
  data_table.column("lap", "Lap", numeric: true),
  data_table.column("driver", "Driver"),
  data_table.column("ms", "Time", numeric: true),
  data_table.column("behind", "Behind", sortable: false, numeric: true, has_data: false),
  data_table.column("compare", "Compare", sortable: false, numeric: true, has_data: false),
]

live best_ms = session.study.ranking.first().map(i => session.study.laps[i].ms())

live rows = session.study.laps.map(lap => LapRow {
  rank: session.study.ranking.find(lap.number - 1).map(place => place + 1),
  lap: lap.number,
  driver: lap.driver,
  ms: lap.ms(),
})

pub view Laps() {
  var query = data_table.Query { page_size: 100 }
  live table = data_table.table(
    @rows,
    row => "{row.lap}",
    columns,
    @query,
    default_sort: "rank",
    on.query: @query = value,
  )

  <Records/>
  <LeftOut/>
  <data_table.Table table={@table} label="Laps" cards={false} class="laps">
    view cell(row, field) {
      match field {
        "rank" => if row.rank is some(rank) { "{rank}" } else { "–" }
        "ms" => <span class.struck={row.rank is none}>{lap_time(row.ms)}</span>
        "behind" => <Behind lap={row.lap - 1}/>
        "compare" => <Choosers lap={row.lap - 1}/>
        else => "{@table.cell_text(row, field)}"
      }
    }
  </data_table.Table>
}

view Records() {
  (some(best), some(ideal)) = (@best_ms, session.study.ideal_ms()) else return

  <dl class="records">
    <div><dt>"Best lap"</dt><dd>{lap_time(best)}</dd></div>
    <div><dt>"Best of every corner"</dt><dd>{lap_time(ideal)}</dd></div>
    <div>
      <dt>"Clean laps"</dt><dd>"{session.study.ranking.size} of {session.study.laps.size}"</dd>
    </div>
  </dl>
}

view LeftOut() {
  if session.study.laps.all(lap => lap.is_clean()) { return }

  <div class="left-out">
    <p class="note">"These are left out of every best time. Choose one to see why."</p>
    for i, lap in session.study.laps key i {
      incident = lap.incident else continue
      turn = session.study.turn_near(incident.station)
      <button class="small" on.click={inspect(i, incident)}>
        "Lap {lap.number}: {incident.offense.name}, T{turn.number}"
      </button>
    }
  </div>
}

// Compares the lap with the best one, at the place where it went wrong.
fn inspect(lap: Int, incident: Incident) {
  pair.compare(session.study.ranking.first() else lap, lap)
  focus.show_turn(session.study.turn_near(incident.station))
}

view Behind(lap: Int) {
  if session.study.laps[lap].incident is some(incident) {
    <span class="badge warning">{incident.offense.name}</span>
  } else if @best_ms is some(best) {
    <span class="muted">{signed_seconds(session.study.laps[lap].ms() - best)}</span>
  }
}

view Choosers(lap: Int) {
  <span class="choosers">
    for side in Side.all {
      <button
        class="plain lap-letter lap-{side.name}"
        aria-label="Make lap {lap + 1} {side.letter}"
        aria-pressed={pair.position(side) == lap}
        on.click={pair.choose(side, lap)}
      >
        {side.letter}
      </button>
    }
  </span>
}
