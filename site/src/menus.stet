// The title card, and the dialog that shows while the ride is paused.
import widgets/dialog
import ./game
import ./ride { SecondChance }
import ./small_print { explanation_of }
import ./trail { rock_count }

pub view TitleCard() {
  <section class="title-card paper">
    <h1>"Division " <small>"at a"</small> " Gallop"</h1>
    <Briefing>
      <p class="premise">
        "This parliament meets on horseback. Whoever passes left of a rock votes "
        <b class="aye">"Aye"</b> ", and whoever passes right votes " <b class="no">"No"</b> ". "
        "A tie fails. You are the Whip, on the white horse, and you have orders."
      </p>
      <p class="small-print">
        "If a bill passes, its " <b>"small print"</b> " changes the ride until it's repealed."
      </p>
      <Advice/>
    </Briefing>
    <button class="primary" autofocus on.click={game.start(game.ride.day)}>"Mount up"</button>
    if game.kept_record is some(record) {
      <button on.click={game.read(record)}>"Read the last Gazette (day {record.day})"</button>
    }
    <p class="caption">"Day {game.ride.day} · {rock_count} bills · about three minutes"</p>
  </section>
}

table refusal_for(chance: SecondChance) -> Str? {
  :available  => none
  :used       => "Your second chance has been used."
  :votes_cast => "Too late: votes on this bill are cast."
}

pub view PauseDialog() {
  live refusal = refusal_for(game.ride.second_chance())

  // The Escape that opened the dialog may still be down, and its repeats would close it again.
  <dialog.Dialog
    class="pause-dialog paper"
    aria-label="Paused"
    on.close={game.resume()}
    on.keydown.escape={if event.repeat { event.prevent_default() }}
  >
    <h2>"The House is grazing"</h2>
    <Briefing>
      if not game.ride.in_force().is_empty() { <InForceExplained/> }
      <Advice/>
    </Briefing>
    <div class="row">
      <button class="primary" autofocus on.click={game.resume()}>"Ride on"</button>
      <button
        disabled={@refusal is not none}
        aria-describedby={if @refusal is none { none } else { "refusal" }}
        on.click={game.ride_bill_again()}
      >
        "Ride this bill again"
      </button>
      <button on.click={game.start(game.ride.day)}>"Start the day again"</button>
    </div>
    if @refusal is some(refusal) { <p id="refusal" class="refusal">{refusal}</p> }
  </dialog.Dialog>
}

// In a small window only this part of a menu scrolls, so its heading and buttons stay in sight.
view Briefing(children: view()) {
  <section class="briefing" aria-label="How to play" tabindex="0">children()</section>
}

view InForceExplained() {
  <div class="in-force-explained">
    <h3 class="caption">"Small print in force"</h3>
    <ul>
      for piece in game.ride.in_force() key piece.name {
        <li><b>"{piece.title}."</b> " {explanation_of(piece)}"</li>
      }
    </ul>
  </div>
}

view Advice() {
  <ul class="advice">
    <li>
      <b>"Members edge away from you."</b> " Get round a group's far side, and ease it across."
    </li>
    <li><b>"Friends follow friends,"</b> " and wear the same hat. Rivals keep apart."</li>
    <li><b>"Arrows show opinions."</b> " The more arrows, the sooner a member drifts back."</li>
    <li><b>"Leave room."</b> " Anyone who's crowded digs in, and heads for their own side."</li>
  </ul>
  <p class="keys">
    <span class="with-keyboard">
      <kbd>"←"</kbd> <kbd>"→"</kbd>
      " steer. Hold "
      <kbd>"↑"</kbd>
      " to speed up, "
      <kbd>"↓"</kbd>
      " to slow down, "
      <kbd>"C"</kbd>
      " to canter. "
    </span>
    "Press and drag on the trail to lead your horse. The faster the gait, the wider it turns."
  </p>
}
