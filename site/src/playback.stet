// The turn that the board shows. It's the last, unless the campaign is being played or wound back.
import ./workspace

const time_to_play = 15s

var wound_to: Int? = none
pub var is_playing = false

pub live turn = min(@wound_to else workspace.design.turns, workspace.design.turns)
pub live is_at_end = @turn == workspace.design.turns

pub fn go_to(chosen: Int) {
  @is_playing = false
  wind(chosen)
}

pub fn toggle() {
  if @is_at_end and not @is_playing { wind(0) }
  @is_playing = not @is_playing
}

// The end isn't kept as a number, so that the board stays there if the campaign gets longer.
fn wind(chosen: Int) {
  @wound_to = if chosen < workspace.design.turns { chosen } else { none }
}

task play {
  run while @is_playing

  while not @is_at_end {
    await sleep(min(time_to_play / workspace.design.turns, 400ms))
    wind(@turn + 1)
  }

  @is_playing = false
}
