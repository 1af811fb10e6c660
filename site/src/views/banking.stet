// The button that restores a built-in circuit's banking, and the notice for when the banking that
// was saved for those circuits can't be read.
import widgets/dialog
import ../rules/circuits { Circuit }
import ../state/changes
import ../state/design
import ../state/session

pub view RestoreButton() {
  fn restore(take circuit: Circuit) {
    if await dialog.confirm(
      "Undo your banking on {circuit.title}?",
      accept: "Undo it",
      is_destructive: true,
    ) {
      changes.restore_banking(circuit)
    }
  }

  if session.day.circuit is :built_in(circuit)
      and design.is_changed(circuit)
      and not design.is_unreadable {
    <button on.click={await restore(circuit)}>"Restore the original banking"</button>
  }
}

pub view UnreadableNotice() {
  if design.is_unreadable {
    in_use = if design.is_original { "the original" } else { "this tab’s unsaved" }
    <p class="unreadable alert warning" role="alert">
      "Your saved banking couldn’t be read, so {in_use} banking is in use. Banking a corner will replace what was saved."
    </p>
  }
}
