// The keyboard's shortcuts, and the help that lists them.
import widgets/dialog
import widgets/shortcuts { Command }
import ../rules/verdict { choice_meters }
import ../state/focus
import ../state/pair
import ../state/replay

type Action =
  | next
  | previous
  | zoom_in
  | zoom_out
  | back
  | onward
  | whole_lap
  | earlier
  | later
  | swap
  | replay
  | help

const commands: List<Command<Action>> = [
  Command { id: :next, label: "Next corner", keys: "n" },
  Command { id: :previous, label: "Previous corner", keys: "p" },
  Command { id: :zoom_in, label: "Zoom in", keys: "i" },
  Command { id: :zoom_out, label: "Zoom out", keys: "o" },
  Command { id: :back, label: "Move the view back", keys: "h" },
  Command { id: :onward, label: "Move the view on", keys: "l" },
  Command { id: :whole_lap, label: "Show the whole lap", keys: "w" },
  Command { id: :earlier, label: "Move the cursor back", keys: "j" },
  Command { id: :later, label: "Move the cursor on", keys: "k" },
  Command { id: :swap, label: "Swap laps A and B", keys: "s" },
  Command { id: :replay, label: "Replay or pause", keys: "r" },
  Command { id: :help, label: "Show this help", keys: "?" },
]

var listener = shortcuts.Listener()
var shows_help = false

pub fn show_help() { @shows_help = true }

pub fn press(event: KeyEvent) {
  action = @listener.press(event, commands) else return
  match action {
    :next => focus.step(1)
    :previous => focus.step(-1)
    :zoom_in => focus.zoom_by(2.0)
    :zoom_out => focus.zoom_by(0.5)
    :back => focus.move_by(-0.5)
    :onward => focus.move_by(0.5)
    :whole_lap => focus.show_whole_lap()
    :earlier => focus.nudge_cursor(-0.02)
    :later => focus.nudge_cursor(0.02)
    :swap => pair.swap()
    :replay => replay.toggle()
    :help => show_help()
  }
}

pub view Help() {
  if @shows_help {
    <dialog.Dialog aria-label="How it works" class="help" on.close={@shows_help = false}>
      <h2>"How it works"</h2>
      <div class="columns">
        <div class="stack">
          <p>
            "Six simulated drivers each do ten laps, and try different lines through every corner. The laps are lined up by their distance along the center line."
          </p>
          <p>
            <strong>"Time"</strong>
            " compares any two. The gap rises where B loses. The gray band behind the traces is the range of all the clean laps."
          </p>
          <p>
            <strong>"Corners"</strong>
            " groups the laps by the line they took. A corner that isn’t flat out is a real choice when two of its equally quick lines get at least {choice_meters.to_fixed(0)} m apart. Closer lines are one way through. If a corner has only one right line, try banking it. On your own circuit, you can try another radius too."
          </p>
          <p><strong>"Laps"</strong>" has the best times, which leave out shortcuts and resets."</p>
          <p>
            <strong>"Copy"</strong>
            " opens an editor on a copy of the circuit, to lay out your own. Yours are kept in this browser."
          </p>
          <p>
            "Scroll or pinch to zoom, and drag to move along the lap, on the map or on the traces."
          </p>
        </div>
        <shortcuts.Sheet commands={commands}/>
      </div>
      <footer><button class="primary" on.click={@shows_help = false}>"Close"</button></footer>
    </dialog.Dialog>
  }
}
