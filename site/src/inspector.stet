// The panel in which a card is edited.
import icons { Icon }
import text_search
import widgets/combobox { MultiSelect, Option }
import widgets/toasts
import ./entry_fields { ListField, NameField, NumberField }
import ./fates { Fates }
import ./outcome
import ./rules/prose
import ./rules/tree { Tech }
import ./selection
import ./workspace

pub view Inspector(tech: Tech) {
  live is_chosen_goal = workspace.design.goal == tech.id

  fn remove() {
    name = copy tech.name
    if workspace.make(:remove_tech(tech.id)) { toasts.show("{name} was deleted.") }
    selection.clear()
  }

  <section class="inspector" aria-label="Card">
    <header>
      <NameField
        id="tech-name"
        class="heading"
        aria-label="Name"
        current={tech.name}
        on.enter={workspace.make(:rename_tech(tech.id, value))}
      />
      <button class="ghost icon" aria-label="Close card" on.click={selection.close()}>
        <Icon name={icons.x}/>
      </button>
    </header>
    <div class="pair">
      <label>
        "Cost"
        <NumberField
          id="tech-cost"
          min="1"
          current={tech.cost}
          on.enter={workspace.make(:set_cost(tech.id, value))}
        />
      </label>
      <label>
        "Income bonus"
        <NumberField
          id="tech-bonus"
          min="0"
          current={tech.bonus}
          on.enter={workspace.make(:set_bonus(tech.id, value))}
        />
      </label>
    </div>
    <label>
      "Era"
      <ListField
        id="tech-era"
        options={workspace.design.tree.eras.map(era => era.name)}
        current={tech.era}
        on.enter={workspace.make(:move(tech.id, value, none))}
      />
    </label>
    <Prerequisites tech={tech}/>
    <Fates id={tech.id}/>
    <footer>
      <button
        class="small"
        disabled={@is_chosen_goal}
        on.click={workspace.make(:set_goal(tech.id))}
      >
        <Icon name={icons.star}/>
        if @is_chosen_goal {
          "The Beeliner's goal"
        } else if outcome.goal == tech.id {
          "Keep as the goal"
        } else {
          "Beeline for this"
        }
      </button>
      <button class="small ghost danger" on.click={remove()}>
        <Icon name={icons.trash_2}/>"Delete"
      </button>
    </footer>
  </section>
}

fn option_for(tech: Tech) -> Option { Option { value: "{tech.id}", label: tech.name } }

// Only the cards that the rules allow are offered.
view Prerequisites(tech: Tech) {
  var typed = ""
  live tree = workspace.design.tree
  live allowed = @tree.cards().filter(other => @tree.can_link(tech.id, other.id))
  live dependents = @tree.cards().filter(other => other.needs.has(tech.id))

  <div class="field">
    <label for="tech-needs">"Prerequisites"</label>
    <MultiSelect
      id="tech-needs"
      placeholder="Add one…"
      chosen={tech.needs.filter_map(need => option_for(try @tree.techs.get(need)))}
      options={@allowed.filter(other => text_search.contains(other.name, @typed)).map(option_for)}
      no_options="No match. A prerequisite can't be in a later era, or need this card."
      on.search={@typed = value}
      on.change={workspace.make(
        :set_needs(tech.id, value.filter_map(option => option.value.to_int()))
      )}
    />
    if not @dependents.is_empty() {
      <small class="leads-to">
        "Leads to {prose.listed(@dependents.map(other => other.name))}."
      </small>
    }
  </div>
}
