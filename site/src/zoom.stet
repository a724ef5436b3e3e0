// How the browser's pinch zoom works with a ride. All of its styles are in zoom.css.
//
// The Gazette and the menus zoom as any page does. During a ride, fingers are for the controls, so
// the trail and the buttons refuse a pinch. But a page can't undo the browser's zoom, and a ride
// may start from a menu that's zoomed. So this watches the scale, and for as long as the page is
// zoomed it marks itself `is-zoomed`, which lets a pinch through to bring the ride back.
//
// A test tab can't stay zoomed, so test/zoom.py and test/pause.py try this in Chromium.
import browser

// The scale of a page that isn't zoomed, with room for the browser's rounding.
const normal_scale = 1.001

pub view ZoomGuard(children: view(), ...div) {
  var is_zoomed = false

  fn watch_zoom() {
    viewport = window.visual_viewport else return
    @is_zoomed = viewport.scale > normal_scale
    viewport.on_resize(_ => @is_zoomed = viewport.scale > normal_scale)
  }

  <div class.is-zoomed={@is_zoomed} on.mount={watch_zoom()} ...>children()</div>
}
