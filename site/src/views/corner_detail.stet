// One corner's driving lines, and how they compare.
import fields
import icons { Icon }
import extra/data_table
import ../drawing/scale { scale_around }
import ../drawing/story { reason_for }
import ../drawing/words { seconds, signed_seconds }
import ../rules/study { Turn }
import ../state/focus
import ../state/pair
import ../state/session
import ./corner_list { ToleranceSlider }
import ./parts { LineChip, TurnNumber }
import ./settings { BankingControl, RadiusControl }

pub view CornerDetail(turn: Turn) {
  live verdict = turn.verdict(session.tolerance)
  live tightness =
    session.radius_of(turn.corner).map(meters => " down to a radius of {meters} m,") else ""

  <Stepper/>
  <div class="title is-{@verdict.name}">
    <h2>
      <TurnNumber turn={turn}/>{turn.corner.shape()}<span class="verdict">{@verdict.title}</span>
    </h2>
    <p class="note">
      "{turn.corner.degrees().to_fixed(0)}°,{@tightness} and charged for the next {turn.straight_meters()} m"
    </p>
  </div>
  <p class="reason">{reason_for(@verdict, turn.lines, session.tolerance)}</p>
  if not turn.lines.is_empty() {
    <LineTable turn={turn}/>
    <Dots turn={turn}/>
  }
  <Footer turn={turn}/>
  <RadiusControl turn={turn}/>
  <BankingControl turn={turn}/>
  <ToleranceSlider/>
}

view Stepper() {
  <div class="stepper">
    <button class="ghost small" on.click={focus.show_whole_lap()}>
      <Icon name={icons.arrow_left}/>"All corners"
    </button>
    <button class="ghost icon small" aria-label="Previous corner" on.click={focus.step(-1)}>
      <Icon name={icons.chevron_left}/>
    </button>
    <button class="ghost icon small" aria-label="Next corner" on.click={focus.step(1)}>
      <Icon name={icons.chevron_right}/>
    </button>
  </div>
}

// The times are against the quickest line.
data LineRow { line: Int, name: Text, laps: Int, corner: Int, straight: Int, total: Int }
LineRow is fields.Fields

const columns = [
  data_table.column("name", "Line", sortable: false),
  data_table.column("laps", "Laps", sortable: false, numeric: true),
  data_table.column("corner", "Corner", sortable: false, numeric: true),
  data_table.column("straight", "Straight", sortable: false, numeric: true),
  data_table.column("total", "Total", sortable: false, numeric: true),
]

fn row_for(turn: Turn, line: Int) -> LineRow {
  loss = session.study.compare(turn.lines[0].typical, turn.lines[line].typical)[turn.number - 1]
  LineRow {
    line,
    name: turn.lines[line].name.text(),
    laps: turn.lines[line].laps.size,
    corner: loss.entry + loss.exit,
    straight: loss.straight,
    total: loss.total(),
  }
}

view LineTable(turn: Turn) {
  live rows = List.filled_by(turn.lines.size, line => row_for(turn, line))
  live table = data_table.table(@rows, row => "{row.line}", columns)

  <data_table.Table table={@table} label="Driving lines" cards={false} class="lines">
    view cell(row, field) {
      match field {
        "name" => if turn.lines.get(row.line) is some(line) { <LineChip name={line.name}/> }
        "laps" => "{row.laps}"
        "corner" => "{signed_seconds(row.corner)}"
        "straight" => "{signed_seconds(row.straight)}"
        else => <strong class.quick={row.total <= session.tolerance}>
          {signed_seconds(row.total)}
        </strong>
      }
    }
  </data_table.Table>
}

// Each lap's time against the quickest line, in a row for the line that it took.
view Dots(turn: Turn) {
  live behind = turn.lines.map(line => {
    line.laps.map(i => F64(turn.section.ms(session.study.laps[i].timing) - turn.lines[0].ms))
  })

  live scale = scale_around(@behind.flat_map(row => row) + [F64(session.tolerance)], 100.0)
  live zero = @scale.percent_of(0.0)

  <figure>
    <div class="dots" role="img" aria-label="Each lap’s time through turn {turn.number}, by line">
      <div
        class="tolerance"
        style.left="{@zero}%"
        style.width="{@scale.percent_of(F64(session.tolerance)) - @zero}%"
      ></div>
      for n, line in turn.lines key n {
        <div class="dot-row kind-{line.name.kind.name}" style.--namesakes={line.name.namesakes}>
          for i, lap in line.laps key i {
            <span
              class.typical={lap == line.typical}
              style.left="{@scale.percent_of(@behind[n][i])}%"
            ></span>
          }
        </div>
      }
      <div class="dot-axis">
        for i, ms in @scale.ticks(6) key i {
          <span style.left="{@scale.percent_of(ms)}%">
            {signed_seconds(ms.round().to_int_clamped())}
          </span>
        }
      </div>
    </div>
    <figcaption class="note">
      "A dot is a lap. Each line is timed by its ringed one, which is a quarter of the way down its order. A ring in the green band is equally quick."
    </figcaption>
  </figure>
}

view Footer(turn: Turn) {
  <div class="footer">
    if turn.best_lap is some(best) {
      lap = session.study.laps[best]
      <p class="best note">
        "Best here: {seconds(turn.section.ms(lap.timing))} s by {lap.driver}, lap {lap.number}"
      </p>
    }
    if turn.lines[..] is [first, second, ..] {
      <button
        on.click={
          pair.compare(first.typical, second.typical)
          focus.open(:time)
        }
      >
        "Compare the top two"
      </button>
    }
  </div>
}
