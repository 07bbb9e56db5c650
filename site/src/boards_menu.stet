// Saving the board as a file, opening one, and starting over from a sample.
import browser
import icons { Icon }
import uploads
import widgets/menus
import widgets/toasts
import ./playback
import ./rules/design { Design }
import ./rules/design_file
import ./samples/samples { Sample }
import ./selection
import ./workspace

pub view BoardsMenu() {
  <menus.Popover class="ghost" aria-label="Boards" popup_label="Boards">
    view label() {
      <Icon name={icons.folder_open}/><span class="wide-only">"Boards"</span>
    }
    <div class="choices">
      <button class="ghost" on.click={download()}>
        <Icon name={icons.download}/>"Download this board"
      </button>
      <uploads.FileButton
        class="ghost"
        accept=".json,application/json"
        multiple={false}
        on.files={for file in value { open_file(file) }}
      >
        <Icon name={icons.upload}/>"Open a file"
      </uploads.FileButton>
      <small>"Start over from"</small>
      for sample in Sample.all {
        <button class="ghost" on.click={switch_to(sample.design())}>{sample.label}</button>
      }
    </div>
  </menus.Popover>
}

fn download() {
  menus.close_popover()
  Files.download(File([design_file.write(workspace.design)], "{workspace.design.title}.json"))
}

action open_file(file: File) {
  queue if running

  text = await Files.read_text(file) else return refuse("It isn't text.")
  switch_to(design_file.parse(text) catch problem { return refuse(problem.why) })
}

fn refuse(why: Str) {
  toasts.show("That file isn't a board. {why}", kind: :error, duration: 12s)
}

fn switch_to(design: Design) {
  menus.close_popover()
  selection.clear()
  workspace.replace_with(design)
  playback.go_to(design.turns)
  toasts.show("Opened {design.title}. Undo brings back the board that you had.")
}
