// Choosing, copying and deleting circuits, and the notices for saved ones that can't be used.
import icons { Icon }
import widgets/dialog
import ../drawing/faults { words_for }
import ../rules/circuits { Circuit }
import ../rules/shelf { Unusable }
import ../state/editor
import ../state/library
import ../state/session { Pick }

pub view CircuitPicker() {
  live chosen: Text = match session.day.circuit {
    :built_in(circuit) => circuit.name
    :own(key) => key
  }

  <select
    aria-label="Circuit"
    value={@chosen}
    on.change={editor.show(Circuit.from_name(value).map(it => Pick.built_in(it)) else :own(value))}
  >
    for circuit in Circuit.all { <option value={circuit.name}>{circuit.title}</option> }
    for own in library.shelf.own key own.key { <option value={own.key}>{own.name()}</option> }
  </select>
}

pub view CircuitButtons() {
  fn delete(take key: Text) {
    if await dialog.confirm(
      "Delete {session.blueprint.name}?",
      detail: "This can’t be undone.",
      accept: "Delete it",
      is_destructive: true,
    ) {
      editor.delete(key)
    }
  }

  <div class="circuit-buttons">
    <button class="ghost" on.click={editor.open_copy()}>
      <Icon name={icons.copy_plus}/>"Copy"
    </button>
    if session.day.circuit is :own(key) {
      <button class="ghost" on.click={editor.open_own()}><Icon name={icons.pencil}/>"Edit"</button>
      <button class="ghost" on.click={await delete(key)}>
        <Icon name={icons.trash_2}/>"Delete"
      </button>
    }
  </div>
}

pub view UnusableNotices() {
  for unusable in library.shelf.unusable key unusable.saved.key {
    <UnusableNotice unusable={unusable}/>
  }
}

view UnusableNotice(unusable: Unusable) {
  live what = if unusable.blueprint is some(blueprint) and unusable.faults[..] is [fault, ..] {
    "Your saved circuit “{blueprint.name}” breaks a limit, so it isn’t listed. {words_for(fault, blueprint)}"
  } else {
    "One of your saved circuits couldn’t be read, so it isn’t listed."
  }

  fn discard() {
    saved = copy unusable.saved
    if await dialog.confirm(
      "Discard this circuit for good?",
      detail: copy @what,
      accept: "Discard it",
      is_destructive: true,
    ) {
      library.discard(saved)
    }
  }

  <div class="unreadable unusable alert warning">
    <p role="alert">"{@what} What was saved is kept until you discard it."</p>
    <button class="small" on.click={await discard()}>"Discard"</button>
  </div>
}
