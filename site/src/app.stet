import icons { Icon }
import extra/panes { Pane, Panes }
import widgets/dialog
import widgets/tooltips
import ./state/design
import ./state/library
import ./state/session
import ./views/banking { UnreadableNotice }
import ./views/circuits { CircuitButtons, CircuitPicker, UnusableNotices }
import ./views/commands
import ./views/editor { Editor }
import ./views/map { TrackMap }
import ./views/panel { Panel }
import ./views/pickers { Pickers }
import ./views/traces { Traces }

// No saved circuit is removed, whether or not it can be used, unless the designer has agreed.
claim before library.delete(_) { dialog.confirm returned true }

claim never uses Storage.set except [
  library.delete,
  library.save,
  library.set_corner,
  design.bank,
  design.restore,
]

const stage_panes = [Pane { label: "Map", least: 160 }, Pane { label: "Traces", least: 260 }]

view Page() {
  <div class="app dark" on.keydown={commands.press(event)}>
    <div><TopBar/><UnreadableNotice/><UnusableNotices/></div>
    <main>
      <section class="stage" aria-label="Track and traces">
        <Pickers/>
        <Panes panes={stage_panes} is_stacked={true}>
          view pane(index) {
            if index == 0 { <TrackMap/> } else { <Traces/> }
          }
        </Panes>
      </section>
      <Panel/>
    </main>
    <Editor/>
    <commands.Help/>
    <tooltips.Tooltips/>
    <dialog.ConfirmDialog/>
  </div>
}

view TopBar() {
  <header class="top-bar">
    <h1><Icon name={icons.route}/>"Corner by Corner"</h1>
    <CircuitPicker/>
    <CircuitButtons/>
    <p class="facts muted">
      "{session.track.meters().with_commas()} m · {session.study.turns.size.with_noun("corner", "corners")} · {session.study.laps.size} laps from test day {session.day.number}"
    </p>
    <button on.click={session.drive_new_laps()}>
      <Icon name={icons.dices}/><span>"New laps"</span>
    </button>
    <button
      class="ghost icon"
      aria-label="How it works"
      data-tip="How it works"
      on.click={commands.show_help()}
    >
      <Icon name={icons.circle_help}/>
    </button>
  </header>
}
