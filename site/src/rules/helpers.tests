// Small trees for the tests of the rules.
import ./tree { Tree }

// Bronze needs Kilns, which needs Fire. Nothing is linked to Song.
pub fn chain() -> Tree {
  var chain = Tree("Stone")
  chain.add_tech(1, "Fire", 0, 10, 1)
  chain.add_tech(2, "Kilns", 0, 20, 0)
  chain.add_tech(3, "Bronze", 0, 30, 4)
  chain.add_tech(4, "Song", 0, 15, 0)
  chain.link(2, 1)
  chain.link(3, 2)
  chain
}
