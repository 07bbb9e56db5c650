// The lines of prerequisites, which are drawn behind the cards.
import ./rules/tree { Tech }
import ./rules/wiring
import ./selection

pub view Wires(columns: List<List<Tech>>) {
  live rows = max(1, columns.map(cards => cards.size).max() else 0)
  live wires = wiring.wires(columns)

  <svg
    class="wires"
    viewBox="0 0 {columns.size * 100} {@rows * 100}"
    preserveAspectRatio="none"
    style.--rows={@rows}
    aria-hidden="true"
  >
    for wire in @wires key (wire.need, wire.dependent) {
      (x, y) = wire.end()
      <g class.lit={selection.family.includes(wire)}>
        <path class="line" d={wire.path()}/>
        <path class="plug" d="M{x} {y}h0.01"/>
      </g>
    }
  </svg>
}
