// Division at a Gallop: a parliament on horseback votes by which side of a rock it passes.
import ./trail_view { TrailView }

view Page() {
  <main class="light"><div class="stage"><TrailView/></div></main>
}
