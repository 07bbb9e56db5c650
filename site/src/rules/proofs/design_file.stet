part of design_file

// The tree has the file's eras, and its first `count` cards in the same order.
spec fn DesignFile.has_cards_up_to(self, tree: Tree, count: Int) -> Bool {
  0 <= count <= @technologies.size
    and tree.eras == @eras
    and tree.techs.keys() == @technologies[..count].map(card => card.id)
    and tree.is_in_order_added()
}

// The cards before `at` have all their prerequisites, and the one at `at` has its first `linked`.
spec fn DesignFile.has_links_up_to(self, tree: Tree, at: Int, linked: Int) -> Bool {
  every i, card in @technologies {
    count = if i < at { card.needs.size } else if i == at { linked } else { 0 }
    tree.techs.get(card.id) is some(made)
      and made == Tech { ..card, needs: made.needs }
      and 0 <= count <= card.needs.size
      and made.needs == card.needs[..count]
  }
}

// The same for any file, which may list a prerequisite twice.
spec fn DesignFile.has_needs_up_to(self, tree: Tree, at: Int, linked: Int) -> Bool {
  every i, card in @technologies {
    count = if i < at { card.needs.size } else if i == at { linked } else { 0 }
    tree.techs.get(card.id) is some(made)
      and made == Tech { ..card, needs: made.needs }
      and 0 <= count <= card.needs.size
      and every need: Id { made.needs.has(need) == card.needs[..count].has(need) }
  }
}

// What has been built so far is part of the tree that the file lists, so it has room for that
// tree's next link.
proof fn DesignFile.next_link_is_allowed(self, tree: Tree, at: Int, linked: Int) {
  require 0 <= at < @technologies.size and 0 <= linked < @technologies[at].needs.size
  require @has_cards_up_to(tree, @technologies.size)
  require if @has_sound_tree() { @has_links_up_to(tree, at, linked) }

  spec tech = @technologies[at]
  spec need = tech.needs[linked]
  claim if @has_sound_tree() {
    tree.can_link(tech.id, need)
      and tree.techs[tech.id].needs == tech.needs[..linked]
      and not tech.needs[..linked].has(need)
  }

  prove every whole: Tree {
    if @lists(whole) {
      tree.can_link(tech.id, need) and not tech.needs[..linked].has(need)
    }
  } by {
    prove every id, _ in tree.techs {
      any card in @technologies { card.id == id }
    }

    prove whole.techs[tech.id] == tech and whole.techs.has(need)
    tree.can_be_linked_as(whole, tech.id, need)
  }
}
