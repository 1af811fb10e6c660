// The dialog in which a designer lays out a circuit.
import widgets/dialog
import ../drawing/faults { words_for, words_for_line, words_for_mistyped }
import ../rules/draft { Draft }
import ../rules/limits { review }
import ../state/editor { Job }
import ../state/library
import ./figure_field { FigureField }
import ./plan { Plan }
import ./point_table { PointTable }

pub view Editor() {
  if editor.job is some(job) { <EditorDialog job={job}/> }
}

view EditorDialog(job: Job) {
  var draft = Draft(job.original)
  var was_not_kept = false
  live found = review(@draft.blueprint, library.shelf.names(apart_from: job.key))
  live problems = problems_of(@draft) + @found.faults.map(it => words_for(it, @draft.blueprint))
  live marked = @found.faults.flat_map(fault => fault.points(@draft.blueprint))
    + @draft.mistyped().filter_map(figure => figure.point())

  fn save() {
    @was_not_kept = false
    editor.save(copy @draft.blueprint) catch why { @was_not_kept = why == :not_kept }
  }

  <dialog.AlertDialog aria-label="Circuit editor" class="editor" on.close={editor.close()}>
    <header>
      <h2>
        if job.key is none { "New circuit" } else { "Edit circuit" }
      </h2>
      <p class="length">
        if @found.meters is some(meters) {
          "Lap " <strong>"{meters.with_commas()} m"</strong>
        } else {
          "No lap to measure"
        }
      </p>
    </header>
    <div class="workbench">
      <Plan draft={edit @draft} marked={@marked}/>
      <div class="figures">
        <div class="basics">
          <label>
            "Name"
            <input
              autocomplete="off"
              aria-invalid={@found.faults.any(it => it is :name_length | :name_taken)}
              value={@draft.name}
              on.input={@draft.type_name(value)}
            />
          </label>
          <label>
            "Width"
            <FigureField
              draft={edit @draft}
              figure={:width}
              is_at_fault={@found.faults.has(:width)}
            />
          </label>
          <label>
            "Start"
            <FigureField
              draft={edit @draft}
              figure={:start}
              is_at_fault={@found.faults.has(:start_line)}
            />
          </label>
        </div>
        <p class="note">
          "Figures are whole meters or degrees, and y runs down the map. The start is measured from the last point, toward the first."
        </p>
        <PointTable draft={edit @draft} faults={@found.faults} marked={@marked}/>
        <TextForm draft={edit @draft}/>
      </div>
    </div>
    <footer>
      <div class="problems" role="status">
        if @was_not_kept {
          <p class="danger">
            "This browser couldn’t keep the circuit. Its storage may be full or turned off. Copy the text to keep your work."
          </p>
        }
        for i, problem in @problems key i { <p class="danger">{problem}</p> }
      </div>
      <button on.click={editor.close()}>"Cancel"</button>
      <button class="primary" disabled={not @problems.is_empty()} on.click={save()}>"Save"</button>
    </footer>
  </dialog.AlertDialog>
}

// What's been typed that can't be read.
fn problems_of(draft: Draft) -> List<Text> {
  mistyped = draft.mistyped().map(words_for_mistyped)
  if draft.bad_line() is some(line) { [words_for_line(line)] + mistyped } else { mistyped }
}

// The lines are numbered, so that a bad one can be found.
view TextForm(edit draft: Draft) {
  live line_count = @draft.text.split('\n').list().size
  live bad_line = @draft.bad_line()?.number

  <h3>"As text"</h3>
  <div class="text-form">
    <div class="line-numbers" aria-hidden="true">
      for number in 1..=@line_count { <div class.danger={number == @bad_line}>"{number}"</div> }
    </div>
    <textarea
      aria-label="Circuit as text"
      aria-invalid={@bad_line is not none}
      rows={@line_count}
      wrap="off"
      spellcheck="false"
      autocapitalize="off"
      value={@draft.text}
      on.input={@draft.type_text(value)}
    ></textarea>
  </div>
  <p class="note">
    "Copy it out, or paste over it. After the first three lines, each has a point’s x, y, radius and banking."
  </p>
}
