// The top of an era's column: its name, its gate, and what went wrong there.
import browser
import icons { Icon }
import widgets/toasts
import ./entries
import ./entry_fields { NameField, NumberField }
import ./presses
import ./rules/report { EraReport }
import ./rules/tree { Era }
import ./words
import ./workspace

table Direction | step: Int | label: Str     | icon: icons.Drawing {
  earlier       | -1        | "Move earlier" | icons.arrow_left
  later         | 1         | "Move later"   | icons.arrow_right
}

pub view EraHeader(index: Size, era: Era, report: EraReport) {
  <header id="heading-{index}" tabindex="-1">
    <div class="title">
      <NameField
        id="era-{index}"
        class="heading"
        aria-label="Name of era {index + 1}"
        current={era.name}
        on.enter={workspace.make(:rename_era(index, value))}
      />
      for direction in Direction.all {
        <Arrow index={index} name={era.name} direction={direction}/>
      }
      if workspace.design.tree.eras.size > 1 {
        // The key keeps the focus from passing to the next era's Remove.
        <button
          key={workspace.design.tree.eras.size}
          class="ghost icon small remove"
          aria-label="Remove {era.name}"
          data-tip="Remove this era, and keep its cards"
          on.click={if presses.is_meant(:remove_era(index)) { remove(index) }}
        >
          <Icon name={icons.x}/>
        </button>
      }
    </div>
    if index == 0 {
      <p class="gate">"Open from the start"</p>
    } else {
      <p class="gate">
        "Opens at"
        <NumberField
          id="gate-{index}"
          min="0"
          aria-label="Discoveries that open {era.name}"
          data-tip="Discoveries from all the earlier eras count"
          current={era.opens_at}
          on.enter={workspace.make(:set_gate(index, value))}
        />
        if era.opens_at == 1 { "discovery" } else { "discoveries" }
      </p>
    }
    <Trouble report={report}/>
  </header>
}

view Arrow(index: Size, name: Str, direction: Direction) {
  live place = neighbor(index, direction)

  <button
    id="move-{index}-{direction.name}"
    class="ghost icon small"
    aria-label="{direction.label}: {name}"
    data-tip={direction.label}
    data-allow-double-press={
      if @place is some(to) { presses.allow_double_press(:move_era(index, to)) }
    }
    disabled={@place is none}
    on.click={
      if @place is some(to) and presses.is_meant(:move_era(index, to)) {
        move(index, to, event.touch)
      }
    }
  >
    <Icon name={direction.icon}/>
  </button>
}

fn neighbor(index: Size, direction: Direction) -> Size? {
  place = index + direction.step
  if 0 <= place < workspace.design.tree.eras.size { place } else { none }
}

action move(from: Size, to: Size, is_tap: Bool) {
  skip if running

  // Some browsers leave the focus in a field when a button is pressed. What's typed there has to be
  // entered while its era is still in this column.
  await entries.enter_typing()
  if not workspace.make(:move_era(from, to)) { return }
  if is_tap { keep_under_finger(from, to) }
  follow(to, if to < from { :earlier } else { :later })
}

// Scrolls the board by as much as the era has moved, or as far as it can.
fn keep_under_finger(from: Size, to: Size) {
  document.element(".scroller").scroll_by(left_of(to) - left_of(from), 0)
}

// Brings a moved era into view, with the focus on its arrow.
fn follow(index: Size, direction: Direction) {
  // At either end of the board, just one of the era's arrows can take the focus.
  back = if direction == :earlier { Direction.later } else { Direction.earlier }
  arrow = if neighbor(index, direction) is none { back } else { direction }
  Window.focus("move-{index}-{arrow.name}")
  Window.scroll_into_view("heading-{index}")
}

fn left_of(index: Size) -> F64 {
  document.element("#heading-{index}").get_bounding_client_rect().left
}

fn remove(index: Size) {
  eras = copy workspace.design.tree.eras
  if not workspace.make(:remove_era(index)) { return }
  heir = eras[if index == 0 { 1 } else { index - 1 }]
  toasts.show("{eras[index].name} was merged into {heir.name}.")
}

view Trouble(report: EraReport) {
  if report.missing > 0 {
    <p class="trouble locked">
      <Icon name={icons.lock}/><span>"{words.discoveries(report.missing)} missing"</span>
    </p>
  } else if not report.skipped_by.is_empty() {
    (names, count) = (words.who(report.skipped_by), report.skipped_by.size)
    <p class="trouble" data-tip="Skipped by {names}">
      <Icon name={icons.fast_forward}/>
      <span>
        if count == 1 { "Skipped by {names}" } else { "Skipped by {count} players" }
      </span>
    </p>
  }
}
