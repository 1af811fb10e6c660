// A field for one of a draft's whole numbers.
import ../rules/draft { Draft, Figure }

pub view FigureField(edit draft: Draft, figure: Figure, is_at_fault: Bool, ...input) {
  <input
    // A phone's number pad may have no minus sign.
    inputmode={if figure is not :of_point(_, :x | :y) { "numeric" }}
    autocomplete="off"
    aria-invalid={is_at_fault or @draft.mistyped().has(figure)}
    value={@draft.entry(figure)}
    on.input={@draft.type_figure(figure, value)}
    ...
  />
}
