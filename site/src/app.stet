// Division at a Gallop: a parliament on horseback votes by which side of a rock it passes.
import browser
import ./game
import ./gazette { Gazette }
import ./hud { Hud }
import ./input
import ./menus { PauseDialog, TitleCard }
import ./tools { Tools }
import ./trail_view { TrailView }

// The scale of a page that isn't zoomed, with room for the browser's rounding.
const normal_scale = 1.001

view Page() {
  <main class="light" on.keydown={key_down(event)} on.keyup={input.key_up(event)}>
    if game.phase is :reading(record) { <Gazette record={record}/> } else { <Stage/> }
  </main>
}

view Stage() {
  var is_zoomed = false

  fn watch_zoom() {
    viewport = window.visual_viewport else return
    @is_zoomed = viewport.scale > normal_scale
    viewport.on_resize(_ => @is_zoomed = viewport.scale > normal_scale)
  }

  <div class="stage" class.is-zoomed={@is_zoomed} on.mount={watch_zoom()}>
    <TrailView/>
    if game.phase == :title {
      <TitleCard/>
    } else {
      <Hud/>
      <Tools/>
    }
    if game.phase == :paused { <PauseDialog/> }
  </div>
}

fn key_down(event: KeyEvent) {
  if game.phase != :riding { return }
  input.key_down(event)
  if event.key == "Escape" and not event.repeat {
    // Otherwise the same press would close the dialog that it opens.
    event.prevent_default()
    game.pause()
  }
}
