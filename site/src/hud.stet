// What's laid over the trail during a ride: the bill, the count, the horse's gait and the small
// print that's in force.
import ./game
import ./horse { Gait }
import ./house { seats }
import ./record { Entry }
import ./trail { rock_count }
import ./wording { change_in_force, consequence_of, verdict_of }

pub view Hud() {
  <div class="boards">
    <BillBoard/>
    <CountBoard/>
    <div class="announcer" role="status">
      if game.announcement is some(entry) { <Announcement entry={entry}/> }
    </div>
  </div>
  <ol class="gaits paper" aria-label="Gait">
    for gait in Gait.all {
      <li aria-current={gait == game.ride.horse.gait}>{gait.label}</li>
    }
  </ol>
  if not game.ride.in_force().is_empty() { <InForce/> }
}

view InForce() {
  <section class="in-force paper" aria-label="Small print in force">
    <span class="caption">"In force"</span>
    for piece in game.ride.in_force() key piece.name { <b>{piece.title}</b> }
  </section>
}

view BillBoard() {
  live index = game.ride.current()
  live motion = game.ride.motions[@index]

  <section class="bill paper" aria-live="polite">
    <header>
      <span class="caption">"Bill {@index + 1} of {rock_count}"</span>
      <span class="score" role="img" aria-label="Orders carried out: {game.orders_met}">
        for rock in 0..rock_count {
          match game.entries.get(rock)?.is_order_met {
            some(true) => <i class="met">"✓"</i>
            some(false) => <i class="missed">"×"</i>
            none => <i></i>
          }
        }
      </span>
    </header>
    <h2>"{@motion.bill.title} Bill"</h2>
    <p class="law">{@motion.bill.law}</p>
    if @motion.small_print is some(piece) {
      <p class="small-print">"Small print: " <b>"{piece.title}."</b> " {piece.summary}"</p>
    }
    <p class="order" key={@index}>"Your orders: " <b>{@motion.order.wording()}</b></p>
  </section>
}

// Until the first member gets to the rock, this shows a forecast. Then it shows the votes cast.
view CountBoard() {
  live cast = game.ride.divisions[game.ride.current()].tally
  live is_counting = @cast.ayes + @cast.noes > 0
  live tally = if @is_counting { @cast } else { game.ride.forecast() }

  <section class="count paper">
    <header>
      <span class="caption">
        if @is_counting { "Votes cast" } else { "As they ride now" }
      </span>
      if not @is_counting {
        seconds = game.ride.seconds_to_rock()
        <b class="clock" class.is-close={seconds <= 5}>"Rock in {seconds} s"</b>
      }
    </header>
    <p class="figures">
      <span class="aye">"Aye " <b>"{@tally.ayes}"</b></span>
      <span class="no"><b>"{@tally.noes}"</b> " No"</span>
    </p>
    <div class="benches">
      for seat in seats {
        <i class.aye={seat < @tally.ayes} class.no={seat >= seats.size - @tally.noes}></i>
      }
    </div>
  </section>
}

view Announcement(entry: Entry) {
  <div class="announcement paper">
    <p class="caption">"{entry.bill.title} Bill"</p>
    <h2 class={if entry.is_passed { "aye" } else { "no" }}>
      {verdict_of(entry)}
    </h2>
    <p class="law">{consequence_of(entry)}</p>
    if change_in_force(entry) is some(change) { <p class="change">{change}</p> }
    <p class="outcome" class.met={entry.is_order_met}>
      if entry.is_order_met { "✓ Orders carried out" } else { "× Orders missed" }
    </p>
  </div>
}
