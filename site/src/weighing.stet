// The switch that weighs the whole board, and the weights that it has found so far.
import worker
import ./outcome
import ./rules/design { Design }
import ./rules/report { Report }
import ./rules/tree { Id }
import ./rules/worth { Weight }
import ./workspace

pub var is_on = false

// The board that `weights` are of. They count only while it's the one on show, so none outlasts a
// change, whenever the task starts again.
var weighed: Design? = none
var weights = Map<Id, Weight>()

live is_current = @is_on and @weighed == workspace.design
live is_shown = @is_current and outcome.cards.holding is none

pub live done = if @is_current { @weights.size } else { 0 }
pub live total = workspace.design.tree.techs.size

// These are in the board's order.
pub live shown: List<Weight> = if @is_shown { @weights.values() } else { [] }

// The switch is on, and some verdict isn't on show.
pub live is_pending = @is_on and @shown.size < @total

pub fn weight_of(id: Id) -> Weight? {
  if @is_shown { @weights.get(id) } else { none }
}

pub fn switch(is_on: Bool) { (@is_on, @weighed) = (is_on, none) }

task weigh_board {
  run while @is_on
  restart on workspace.design

  design = copy workspace.design
  (@weighed, @weights) = (design, Map())
  var scales = await worker.keep(() => Report.of(design))
  for id in design.tree.cards().map(tech => tech.id) {
    weight = if edit scales is some(kept) {
      await kept.run(report => worth.weigh(report, id))
    } else {
      // The worker's script couldn't be loaded, so the page does the work between events.
      await sleep(20ms)
      worth.weigh(Report.of(design), id)
    }

    @weights[id] = weight
  }
}
