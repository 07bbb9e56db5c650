// The design as the browser keeps it. Each file that's made here is sound, like any that
// `DesignFile.of` makes, and a sound file can always be read back.
import json
import ./design { Design }
import ./design_file { DesignFile }
import ./edits { Edit }
import ./tree { Id }

// What's in the browser's storage may have been written by anyone. Unlike a file, it may have a
// goal that's no card, since earlier versions of the page could save one.
pub fn from_text(text: Str) -> DesignFile? {
  claim if result is some(file) { file.is_sound() }
  claim every file: DesignFile {
    if json.means(text, file) and file.has_sound_tree() { result is not none }
  }

  claim every design: Design {
    if json.means(text, DesignFile.of(design)) {
      result is some(file) and if design_in(file) returns loaded { loaded.is_same_board(design) }
    }
  }

  DesignFile.of(json.decode<DesignFile>(text).without_stray_goal().design() catch _ { return none })
}

pub fn design_in(file: DesignFile) -> Design {
  claim never panics except [unsound]
  claim before unsound() { not file.is_sound() }
  claim terminates
  claim if result.goal is some(id) { result.tree.techs.has(id) }

  file.design() catch _ { unsound() }
}

fn unsound() -> never {
  panic("only a design that keeps the rules is saved or loaded")
}

// The file to save after an edit, unless the tree refuses it.
pub fn edited(file: DesignFile, change: Edit) -> DesignFile {
  claim if succeeds { result.is_sound() }

  // The board that's read back is the one that a drag played out before the drop.
  claim if design_in(file) returns before {
    if edits.apply(before, change) returns tried {
      succeeds and if design_in(result) returns now { now.is_same_board(tried) }
    }
  }

  // So a move is never refused for a prerequisite, and keeps its rules on the board that's shown.
  claim if change is :move(id, era, _) and design_in(file) returns before {
    succeeds == (before.tree.techs.has(id) and era < before.tree.eras.size)
      and if succeeds and design_in(result) returns now { edits.is_move(before, now, id, era) }
  }

  tried = edits.apply(design_in(file), change)
  saved = DesignFile.of(tried)
  proof design_file.reads_back(tried)
  proof move_is_kept(design_in(file), tried, design_in(saved), change)
  saved
}

proof fn move_is_kept(before: Design, tried: Design, now: Design, change: Edit) {
  require now.is_same_board(tried)
  require if before.goal is some(goal) { before.tree.techs.has(goal) }
  claim if change is :move(id, era, _) and edits.is_move(before, tried, id, era) {
    edits.is_move(before, now, id, era)
  }

  prove every id: Id { now.tree.techs.get(id) == tried.tree.techs.get(id) }
}
