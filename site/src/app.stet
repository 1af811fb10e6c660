import icons { Icon }
import ./rules/circuits { Circuit }
import ./state/session
import ./views/map { TrackMap }

view Page() {
  <div class="app dark">
    <TopBar/>
    <main>
      <section class="stage" aria-label="Track and traces"><TrackMap/></section>
    </main>
  </div>
}

view TopBar() {
  <header class="top-bar">
    <h1><Icon name={icons.route}/>"Corner by Corner"</h1>
    <select aria-label="Circuit" value={session.circuit} on.change={session.choose_circuit(value)}>
      for circuit in Circuit.all { <option value={circuit.name}>{circuit.title}</option> }
    </select>
    <p class="facts muted">
      "{session.track.meters().with_commas()} m · {session.study.turns.size} corners · {session.study.laps.size} laps from test day {session.seed}"
    </p>
    <button on.click={session.drive_new_laps()}><Icon name={icons.dices}/>"New laps"</button>
  </header>
}
