// Division at a Gallop: a parliament on horseback votes by which side of a rock it passes.
import ./game
import ./gazette { Gazette }
import ./hud { Hud }
import ./input
import ./menus { PauseDialog, TitleCard }
import ./tools { Tools }
import ./trail_view { TrailView }
import ./zoom { ZoomGuard }

view Page() {
  <main class="light" on.keydown={key_down(event)} on.keyup={input.key_up(event)}>
    if game.phase is :reading(record) { <Gazette record={record}/> } else { <Stage/> }
  </main>
}

view Stage() {
  <ZoomGuard class="stage">
    <TrailView/>
    if game.phase == :title {
      <TitleCard/>
    } else {
      <Hud/>
      <Tools/>
    }
    if game.phase == :paused { <PauseDialog/> }
  </ZoomGuard>
}

fn key_down(event: KeyEvent) {
  if game.phase != :riding { return }
  input.key_down(event)
  if event.key == "Escape" and not event.repeat {
    // Otherwise the same press would close the dialog that it opens.
    event.prevent_default()
    game.pause()
  }
}
