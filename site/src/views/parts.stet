// Small pieces that several panels use.
import ../rules/line_names { LineName }
import ../rules/study { Turn }
import ../state/session

pub view TurnNumber(turn: Turn) {
  <span class="turn-number is-{turn.verdict(session.tolerance).name}">"{turn.number}"</span>
}

// A line's name, after a stroke of its color.
pub view LineChip(name: LineName) {
  <span class="line-chip kind-{name.kind.name}" style.--namesakes={name.namesakes}>
    {name.text()}
  </span>
}
