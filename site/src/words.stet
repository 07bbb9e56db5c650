// The phrases that several parts of the page share.
import ./rules/comparison { Shift }
import ./rules/players { Player }
import ./rules/prose
import ./rules/report { Reason, Wait }

pub fn discoveries(count: Int) -> Text { count.with_noun("discovery", "discoveries") }

pub fn turns(count: Int) -> Text { count.with_noun("turn", "turns") }

pub fn who(players: [Player]) -> Text {
  if players.size == Player.all.size { return "everyone" }
  prose.listed(players.map(player => "{player.label}"))
}

pub fn wait(long: Wait) -> Text {
  (player, length) = (long.player.label, turns(long.turns()))
  tech = long.aim else return "{player} has nothing to research for the last {length}"
  if long.is_rewarded { return "{player} waits {length} for {tech.name}" }
  "{player} saves the last {length} for {tech.name}, in vain"
}

pub fn reason(why: Reason) -> Text {
  match why {
    :era_shut => "Its era never opened."
    :never_offered => "No one had its era and its prerequisites in time."
    :passed_over(since) => "It was on offer from turn {since}, and was passed over."
    :still_saving(player, lacking) =>
      "{player.label} was saving for it at the end, {lacking.with_noun("point", "points")} short."
  }
}

// The same, in few enough words to fit on the card.
pub table short_reason(why: Reason) -> Str {
  :era_shut or :never_offered => "Never on offer"
  :passed_over(_)             => "Nobody chose this"
  :still_saving(_, _)         => "Still being saved for"
}

// A shift as it's written beside a turn.
pub table sign(shift: Shift) -> Text {
  :same          => ""
  :sooner(turns) => "−{turns}"
  :later(turns)  => "+{turns}"
  :gained        => "new"
  :lost          => "lost"
}

pub fn worth(points: Int) -> Text {
  if points == 0 { return "0" }
  "{if points > 0 { "+" } else { "−" }}{points.abs().with_commas()}"
}

expect [-1417, 0, 27].map(worth) == ["−1,417", "0", "+27"]
expect who([:thrifty, :investor]) == "Thrifty and Investor" and who(Player.all) == "everyone"
