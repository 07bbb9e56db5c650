// The phrases that several parts of the page share.
import ./rules/players { Player }

pub fn discoveries(count: Int) -> Text { count.with_noun("discovery", "discoveries") }

pub fn turns(count: Int) -> Text { count.with_noun("turn", "turns") }

pub fn listed(names: [Text]) -> Text {
  last = names.last() else return ""
  if names.size == 1 { last } else { "{names[..names.size - 1].join(", ")} and {last}" }
}

pub fn who(players: [Player]) -> Text {
  if players.size == Player.all.size { return "everyone" }
  listed(players.map(player => "{player.label}"))
}

expect listed([]) == "" and listed(["A"]) == "A" and listed(["A", "B", "C"]) == "A, B and C"
expect who([:thrifty, :investor]) == "Thrifty and Investor" and who(Player.all) == "everyone"
