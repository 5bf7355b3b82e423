// The buttons in the header, and the keyboard's shortcuts.
import browser
import icons { Icon }
import widgets/shortcuts
import ./hand
import ./stage
import ./timeline
import ./wardrobe

pub type Command = undo | redo | wash | play_or_pause | eraser | bucket

pub const keys: List<shortcuts.Command<Command>> = [
  shortcuts.Command { id: Command.undo, label: "Undo", keys: "mod+z" },
  shortcuts.Command { id: Command.redo, label: "Redo", keys: "mod+shift+z" },
  shortcuts.Command { id: Command.play_or_pause, label: "Play or pause", keys: "p" },
  shortcuts.Command { id: Command.eraser, label: "Eraser", keys: "e" },
  shortcuts.Command { id: Command.bucket, label: "Bucket", keys: "b" },
]

pub fn run(command: Command) {
  hand.finish()
  match command {
    :undo => wardrobe.undo()
    :redo => wardrobe.redo()
    :wash => wardrobe.wash()
    :play_or_pause => timeline.play_or_pause()
    :eraser => hand.toggle_eraser()
    :bucket => hand.pick_bucket()
  }
}

action save_photo() {
  skip if running

  canvas = document.element("canvas#scene")
  stage.show_unlit(canvas)
  picture = await canvas.blob("image/png") else panic("the browser couldn't make a picture")
  Files.download(File([picture], "buffalo.png"))
}

pub view Commands() {
  <div class="commands">
    <button class="ghost" disabled={not wardrobe.history.can_undo()} on.click={run(:undo)}>
      <Icon name={icons.undo_2}/>"Undo"
    </button>
    <button class="ghost" disabled={not wardrobe.history.can_redo()} on.click={run(:redo)}>
      <Icon name={icons.redo_2}/>"Redo"
    </button>
    <button class="ghost" disabled={wardrobe.outfit.is_bare()} on.click={run(:wash)}>
      <Icon name={icons.shower_head}/>"Wash"
    </button>
    <button class="ghost" data-tip="Download a picture" on.click={save_photo()}>
      <Icon name={icons.camera}/>"Photo"
    </button>
  </div>
}
