// The top of an era's column: its name, its gate, and what went wrong there.
import browser
import icons { Icon }
import widgets/toasts
import ./entries
import ./entry_fields { NameField, NumberField }
import ./outcome
import ./presses
import ./rules/report { EraReport }
import ./rules/tree { Era }
import ./words
import ./workspace

table Direction | step: Int | label: Str     | icon: icons.Drawing {
  earlier       | -1        | "Move earlier" | icons.arrow_left
  later         | 1         | "Move later"   | icons.arrow_right
}

// A press that follows another in the same spot this soon is the second of a pair.
const pair_time = 3s

pub view EraHeader(index: Size, era: Era, report: EraReport) {
  <header id="heading-{index}" tabindex="-1">
    <div class="title">
      <NameField
        id="era-{index}"
        class="heading"
        aria-label="Name of era {index + 1}"
        current={era.name}
        on.enter={workspace.make(:rename_era(index, value))}
      />
      for direction in Direction.all {
        <button
          id="move-{index}-{direction.name}"
          class="ghost icon small"
          aria-label="{direction.label}: {era.name}"
          data-tip={direction.label}
          data-allow-double-press={if goes_on(index, direction) { some("") } else { none }}
          disabled={neighbor(index, direction) is none}
          on.click={move(index, direction, event.touch)}
        >
          <Icon name={direction.icon}/>
        </button>
      }
      if workspace.design.tree.eras.size > 1 {
        // The key keeps the focus from passing to the next era's Remove.
        <button
          key={workspace.design.tree.eras.size}
          class="ghost icon small remove"
          aria-label="Remove {era.name}"
          data-tip="Remove this era, and keep its cards"
          on.click={remove(index)}
        >
          <Icon name={icons.x}/>
        </button>
      }
    </div>
    if index == 0 {
      <p class="gate">"Open from the start"</p>
    } else {
      <p class="gate">
        "Opens at"
        <NumberField
          id="gate-{index}"
          min="0"
          aria-label="Discoveries that open {era.name}"
          data-tip="Discoveries from all the earlier eras count"
          current={era.opens_at}
          on.enter={workspace.make(:set_gate(index, value))}
        />
        if era.opens_at == 1 { "discovery" } else { "discoveries" }
      </p>
    }
    <Trouble report={report}/>
  </header>
}

fn neighbor(index: Size, direction: Direction) -> Size? {
  place = index + direction.step
  if 0 <= place < workspace.design.tree.eras.size { place } else { none }
}

// Whether this arrow takes the era that was just moved on in the same direction. Scrolling can
// bring it back under the finger, and quick taps on it are meant.
fn goes_on(index: Size, direction: Direction) -> Bool {
  outcome.comparison?.era_move() is some((from, to)) and to == index and to - from == direction.step
}

fn is_second_press() -> Bool {
  presses.time_since_shift() is some(time) and time < pair_time
}

action move(index: Size, direction: Direction, is_tap: Bool) {
  skip if running

  if is_second_press() and not goes_on(index, direction) { return }

  // Some browsers leave the focus in a field when a button is pressed. What's typed there has to be
  // entered while its era is still in this column.
  await entries.enter_typing()
  to = neighbor(index, direction) else return
  if not workspace.make(:move_era(index, to)) { return }

  // The arrow stays under the finger, as far as the board can scroll.
  if is_tap {
    document.element(".scroller").scroll_by(left_of(to) - left_of(index), 0)
  }

  // At either end of the board, just one of the era's arrows can take the focus.
  back = if direction == :earlier { Direction.later } else { Direction.earlier }
  arrow = if neighbor(to, direction) is none { back } else { direction }
  Window.focus("move-{to}-{arrow.name}")
  Window.scroll_into_view("heading-{to}")
}

fn left_of(index: Size) -> F64 {
  document.element("#heading-{index}").get_bounding_client_rect().left
}

fn remove(index: Size) {
  // Someone who's moving an era may study the board for any time before the next press.
  is_moving = outcome.comparison?.era_move() is not none and presses.time_since_shift() is not none
  if is_second_press() or is_moving { return }
  eras = copy workspace.design.tree.eras
  if not workspace.make(:remove_era(index)) { return }
  heir = eras[if index == 0 { 1 } else { index - 1 }]
  toasts.show("{eras[index].name} was merged into {heir.name}.")
}

view Trouble(report: EraReport) {
  if report.missing > 0 {
    <p class="trouble locked">
      <Icon name={icons.lock}/><span>"{words.discoveries(report.missing)} missing"</span>
    </p>
  } else if not report.skipped_by.is_empty() {
    (names, count) = (words.who(report.skipped_by), report.skipped_by.size)
    <p class="trouble" data-tip="Skipped by {names}">
      <Icon name={icons.fast_forward}/>
      <span>
        if count == 1 { "Skipped by {names}" } else { "Skipped by {count} players" }
      </span>
    </p>
  }
}
