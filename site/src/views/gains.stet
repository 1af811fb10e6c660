// Where lap B gains and loses against lap A, corner by corner.
import fields
import extra/data_table
import ../drawing/story { story_of }
import ../drawing/words { km_per_hour, signed_seconds }
import ../rules/study { Turn }
import ../state/focus
import ../state/pair
import ../state/session
import ./parts { TurnNumber }

data GainRow { turn: Int, entry: Int, exit: Int, straight: Int, total: Int }
GainRow is fields.Fields

const columns = [
  data_table.column("turn", "Turn"),
  data_table.column("entry", "Entry", numeric: true),
  data_table.column("exit", "Exit", numeric: true),
  data_table.column("straight", "Straight", numeric: true),
  data_table.column("total", "Total", numeric: true),
]

live rows = List.filled_by(pair.losses.size, i => {
  loss = pair.losses[i]
  GainRow {
    turn: i + 1,
    entry: loss.entry,
    exit: loss.exit,
    straight: loss.straight,
    total: loss.total(),
  }
})

// The corner that makes the most difference, either way.
live biggest = @rows.max_by(row => row.total.abs()) else @rows[0]

pub view Gains() {
  // There's one page, with room for every corner of any circuit.
  var query = data_table.Query { page_size: 100 }
  live table = data_table.table(
    @rows,
    row => "{row.turn}",
    columns,
    @query,
    default_sort: "turn",
    on.query: @query = value,
  )

  <Warnings/>
  <Story turn={focus.turn else session.study.turns[@biggest.turn - 1]}/>
  <data_table.Table table={@table} label="Time gained and lost" cards={false} class="gains">
    view cell(row, field) {
      match field {
        "turn" => <TurnButton turn={session.study.turns[row.turn - 1]}/>
        "entry" => <Change ms={row.entry}/>
        "exit" => <Change ms={row.exit}/>
        "straight" => <Change ms={row.straight}/>
        else => <Total ms={row.total}/>
      }
    }
  </data_table.Table>
  <p class="sum">
    <span>"All corners together"</span>
    <strong>"{signed_seconds(@rows.sum(row => row.total))} s"</strong>
  </p>
  <p class="note">
    "Each time is B minus A. The table and the track are "
    <span class="lap-a">"blue where A is quicker"</span>
    " and "
    <span class="lap-b">"orange where B is"</span>
    ". A corner’s time runs from its braking point to the next corner’s, so a slow exit pays for the straight."
  </p>
}

view Warnings() {
  for (letter, lap) in [("A", pair.a), ("B", pair.b)] key letter {
    incident = lap.incident else continue
    turn = session.study.turn_near(incident.station)
    <p class="alert warning">
      "Lap {letter} has a {incident.offense.name} at turn {turn.number}, so it’s left out of the best times. Its traces are filled in wherever it missed the track."
    </p>
  }
}

view Story(turn: Turn) {
  live end = turn.section.end
  live exit_speed = km_per_hour(pair.b.readings[@end].speed - pair.a.readings[@end].speed)

  <div class="story">
    <h2>
      <TurnNumber turn={turn}/>
      {turn.corner.shape()}
      if focus.turn is none and @biggest.total != 0 { <small>"The biggest difference"</small> }
    </h2>
    <p>{story_of(pair.losses[turn.number - 1], @exit_speed, turn.straight_meters())}</p>
  </div>
}

view TurnButton(turn: Turn) {
  <button
    class="plain row-link"
    aria-label="Show turn {turn.number}"
    aria-current={if focus.turn?.number == turn.number { "true" }}
    on.click={focus.show_turn(turn)}
  >
    <TurnNumber turn={turn}/>
  </button>
}

view Change(ms: Int) {
  <span class="change" class.lap-a={ms > 0} class.lap-b={ms < 0}>{signed_seconds(ms)}</span>
}

view Total(ms: Int) {
  live percent = F64(ms.abs()) / F64(max(@biggest.total.abs(), 1)) * 100.0

  <span class="total" class.lap-a={ms > 0} class.lap-b={ms < 0}>
    <span class="meter"><span style.width="{@percent}%"></span></span>
    <strong>{signed_seconds(ms)}</strong>
  </span>
}
