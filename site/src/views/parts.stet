// Small pieces that several panels use.
import ../rules/study { Turn }
import ../state/session

pub view TurnNumber(turn: Turn) {
  <span class="turn-number is-{turn.verdict(session.tolerance).name}">"{turn.number}"</span>
}
