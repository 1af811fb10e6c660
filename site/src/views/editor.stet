// The dialog in which a designer lays out a circuit.
import extra/code_view
import widgets/dialog
import ../drawing/faults { words_for, words_for_line, words_for_mistyped }
import ../rules/draft { Draft, Figure }
import ../rules/limits { review }
import ../state/editor { Job }
import ../state/library

pub view Editor() {
  if editor.job is some(job) { <EditorDialog job={job}/> }
}

view EditorDialog(job: Job) {
  var draft = Draft(job.original)
  var was_not_kept = false
  live found = review(@draft.blueprint, library.shelf.names(apart_from: job.key))
  live problems = problems_of(@draft) + @found.faults.map(it => words_for(it, @draft.blueprint))

  fn save() {
    @was_not_kept = false
    editor.save(copy @draft.blueprint) catch why { @was_not_kept = why == :not_kept }
  }

  <dialog.AlertDialog aria-label="Circuit editor" class="editor" on.close={editor.close()}>
    <header>
      <h2>
        if job.key is none { "New circuit" } else { "Edit circuit" }
      </h2>
      <p class="length">
        if @found.meters is some(meters) {
          "Lap " <strong>"{meters.with_commas()} m"</strong>
        } else {
          "No lap to measure yet"
        }
      </p>
    </header>
    <div class="workbench">
      <div class="figures">
        <div class="basics">
          <label>
            "Name"
            <input
              autocomplete="off"
              aria-invalid={@found.faults.any(it => it is :name_length | :name_taken)}
              value={@draft.name}
              on.input={@draft.type_name(value)}
            />
          </label>
          <label>
            "Width"
            <FigureField
              draft={edit @draft}
              figure={:width}
              is_at_fault={@found.faults.has(:width)}
            />
          </label>
          <label>
            "Start"
            <FigureField
              draft={edit @draft}
              figure={:start}
              is_at_fault={@found.faults.has(:start_line)}
            />
          </label>
        </div>
        <p class="note">
          "Figures are whole meters or degrees, and y runs down the map. The start is measured from the last point, toward the first."
        </p>
        <TextForm draft={edit @draft}/>
      </div>
    </div>
    <footer>
      <div class="problems" role="status">
        if @was_not_kept {
          <p class="danger">
            "This browser couldn’t keep the circuit. Its storage may be full or turned off. Copy the text to keep your work."
          </p>
        }
        for i, problem in @problems key i { <p class="danger">{problem}</p> }
      </div>
      <button on.click={editor.close()}>"Cancel"</button>
      <button class="primary" disabled={not @problems.is_empty()} on.click={save()}>"Save"</button>
    </footer>
  </dialog.AlertDialog>
}

// What's been typed that can't be read.
fn problems_of(draft: Draft) -> List<Text> {
  mistyped = draft.mistyped().map(words_for_mistyped)
  if draft.bad_line() is some(line) { [words_for_line(line)] + mistyped } else { mistyped }
}

pub view FigureField(edit draft: Draft, figure: Figure, is_at_fault: Bool, ...input) {
  <input
    // A phone's number pad may have no minus sign.
    inputmode={if figure is not :of_point(_, :x | :y) { "numeric" }}
    autocomplete="off"
    aria-invalid={is_at_fault or @draft.mistyped().has(figure)}
    value={@draft.entry(figure)}
    on.input={@draft.type_figure(figure, value)}
    ...
  />
}

view TextForm(edit draft: Draft) {
  live marks: List<code_view.Mark> = if @draft.bad_line() is some(line) {
    [
      code_view.Mark {
        line: line.number,
        start: 0,
        end: @draft.text.lines().get(line.number - 1)?.size else 0,
      },
    ]
  } else {
    []
  }

  <h3>"As text"</h3>
  <code_view.CodeField
    aria-label="Circuit as text"
    value={edit @draft.text}
    marks={@marks}
    indent=""
    on.input={@draft.follow_text()}
  />
  <p class="note">
    "Copy it out, or paste over it. After the first three lines, each has a point’s x, y, radius and banking."
  </p>
}
