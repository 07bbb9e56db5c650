// The boards that a designer can start from.
import ../rules/design { Design }
import ../rules/design_file
import ../rules/tree { Tree }

const five_ages_json: [u8] = embed "five_ages.json"
const far_shore_json: [u8] = embed "far_shore.json"

pub table Sample | label: Str {
  five_ages      | "Five Ages, a history game"
  far_shore      | "The Far Shore, with a locked era"
  blank          | "An empty board"
}

pub fn Sample.design(self) -> Design {
  match self {
    :five_ages => load(five_ages_json)
    :far_shore => load(far_shore_json)
    :blank => blank()
  }
}

fn load(file: [u8]) -> Design {
  design_file.parse(file.utf8_lossy()) catch _ { panic("a sample breaks the rules") }
}

fn blank() -> Design {
  Design { title: "Untitled campaign", income: 5, turns: 60, long_wait: 8, tree: Tree("First era") }
}

expect Sample.all.map(sample => sample.design().tree.techs.size) == [25, 14, 0]
