// Saving the board as a file, opening one, and starting over from a sample.
import browser
import icons { Icon }
import uploads
import widgets/dialog
import widgets/menus
import widgets/toasts
import ./playback
import ./rules/design { Design }
import ./rules/design_file { DesignFile }
import ./samples/samples { Sample }
import ./selection
import ./store
import ./unread
import ./workspace

pub view BoardsMenu() {
  <menus.Popover id="boards" class="ghost" aria-label="Boards" popup_label="Boards">
    view label() {
      <Icon name={icons.folder_open}/><span class="wide-only">"Boards"</span>
    }
    <div class="choices">
      <button class="ghost" on.click={download()}>
        <Icon name={icons.download}/>"Download this board"
      </button>
      <uploads.FileButton
        class="ghost"
        accept=".json,application/json"
        multiple={false}
        on.files={for file in value { open_file(file) }}
      >
        <Icon name={icons.upload}/>"Open a file"
      </uploads.FileButton>
      <UnreadChoices/>
      <small>"Start over from"</small>
      for sample in Sample.all {
        <button class="ghost" on.click={switch_to(sample.design())}>{sample.label}</button>
      }
    </div>
  </menus.Popover>
}

// This looks in the browser's storage each time that the menu opens.
view UnreadChoices() {
  var has_text = unread.exists()

  if @has_text {
    <small>"A saved board couldn't be read"</small>
    <button
      class="ghost"
      on.click={
        menus.close_popover()
        unread.download()
      }
    >
      <Icon name={icons.download}/>"Download the unreadable board"
    </button>
    <button
      class="ghost danger"
      on.click={
        menus.close_popover()
        unread.ask_to_discard()
      }
    >
      <Icon name={icons.trash_2}/>"Discard the unreadable board"
    </button>
  }
}

fn download() {
  menus.close_popover()
  Files.download(File([design_file.write(workspace.design)], "{workspace.design.title}.json"))
}

action open_file(file: File) {
  queue if running

  refuse.stop()
  text = await Files.read_text(file) else return refuse("It isn't text in UTF-8.")
  switch_to(design_file.parse(text) catch problem { return refuse(problem.why) })
}

// The message stays while the designer corrects the file. Stopping this action takes it away.
action refuse(why: Text) {
  restart if running

  menus.close_popover()
  message = "That file wasn't opened. {why}"
  if await toasts.show_with_button(message, "Try again", kind: :error, duration: 0s) {
    menus.open_menu("boards")
  }
}

// Undo doesn't outlast a reload, so a designer's own work isn't replaced without asking.
action switch_to(design: Design) {
  queue if running

  menus.close_popover()
  store.catch_up()
  if has_own_work() {
    is_sure = await dialog.confirm(
      "Replace {workspace.design.title} with {design.title}?",
      detail: "Undo can bring it back until you leave this page, or another tab changes the board. To keep it, download it first.",
      accept: "Replace",
      is_destructive: true,
    )

    if not is_sure { return }
  }

  selection.clear()
  workspace.replace_with(design)
  playback.go_to(design.turns)
}

fn has_own_work() -> Bool {
  current = DesignFile.of(workspace.design)
  not Sample.all.any(sample => DesignFile.of(sample.design()) == current)
}
