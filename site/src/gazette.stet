// The printed record that ends the day.
import icons { Icon }
import widgets/tabs
import ./division { Side }
import ./game
import ./house { Seat, name_of }
import ./record { Entry, Record, count_orders_met }
import ./roll_call { RollCall }
import ./small_print { titles_of }
import ./wording { consequence_of, rank_for, verdict_of }

pub view Gazette(record: Record) {
  <article class="gazette paper">
    <Masthead record={record}/>
    <Laws entries={record.entries}/>
    <Votes entries={record.entries}/>
  </article>
}

view Masthead(record: Record) {
  live orders_met = count_orders_met(record.entries)

  <header class="masthead">
    <p class="caption">"The official record · Day {record.day} · Price one carrot"</p>
    <h1 tabindex="-1" autofocus>"The Saddlebag Gazette"</h1>
    <dl>
      <div>
        <dt class="caption">"Orders carried out"</dt>
        <dd>"{@orders_met} of {record.entries.size}"</dd>
      </div>
      <div><dt class="caption">"Your rank"</dt><dd>{rank_for(@orders_met)}</dd></div>
      <div>
        <dt class="caption">"Votes turned"</dt>
        <dd>"{record.entries.sum(entry => entry.turned.size)}"</dd>
      </div>
    </dl>
    <div class="row">
      <button class="primary" on.click={game.start_day_after(record.day)}>
        "Ride the next day"
      </button>
      <button on.click={game.start(record.day)}>"Ride this day again"</button>
      <button on.click={Window.print()}><Icon name={icons.printer}/>"Print"</button>
    </div>
    if game.has_failed_to_keep {
      <p class="unkept">"This device wouldn't save the Gazette, so print it if you want a copy."</p>
    }
  </header>
}

view Laws(entries: List<Entry>) {
  live passed = entries.filter(entry => entry.is_passed)

  <section class="laws">
    <h2>"Now the law of the land"</h2>
    if @passed.is_empty() {
      <p class="key">"Nothing passed today. The country is said to be relieved."</p>
    }
    <ul>
      for entry in @passed key entry.bill.title {
        <li><span class="caption">"{entry.bill.title} Act"</span><p>{entry.bill.law}</p></li>
      }
    </ul>
  </section>
}

table Arrangement | label: Str {
  by_bill         | "By bill"
  by_member       | "By member"
}

view Votes(entries: List<Entry>) {
  var arrangement = Arrangement.by_bill

  <section>
    <h2>"Who went which way"</h2>
    <p class="key">"A " <mark>"marked"</mark> " vote went against the member's own opinion."</p>
    <tabs.Tabs
      id="votes"
      aria-label="Votes"
      items={Arrangement.all}
      selected={@arrangement}
      on.select={@arrangement = value}
    >
      view label(choice) { {choice.label} }
    </tabs.Tabs>
    <tabs.Panel id="votes">
      if @arrangement == :by_member {
        <RollCall entries={entries}/>
      } else {
        for index, entry in entries key index {
          <DivisionReport number={index + 1} entry={entry}/>
        }
      }
    </tabs.Panel>
  </section>
}

view DivisionReport(number: Int, entry: Entry) {
  <section class="division" data-rock="{number}">
    <header>
      <p class="caption">"Rock {number}"</p>
      <h3>"{entry.bill.title} Bill"</h3>
      <p class="verdict" class.aye={entry.is_passed} class.no={not entry.is_passed}>
        {verdict_of(entry)}
      </p>
      <p><i>{consequence_of(entry)}</i></p>
      <p class="orders" class.met={entry.is_order_met}>
        <b>
          if entry.is_order_met { "✓ Carried out: " } else { "× Missed: " }
        </b>
        {entry.order.wording()}
      </p>
      if entry.in_force is some(pieces) {
        <p class="small-print">
          <b>"Small print: "</b>
          if entry.small_print is some(piece) { "{piece.title}. {piece.summary}" } else { "None" }
        </p>
        <p class="in-force">
          <b>"In force at this rock: "</b>
          if pieces.is_empty() { "Nothing" } else { {titles_of(pieces)} }
        </p>
      }
    </header>
    <Voters side={:aye} voters={entry.ayes} turned={entry.turned}/>
    <Voters side={:no} voters={entry.noes} turned={entry.turned}/>
  </section>
}

view Voters(side: Side, voters: [Seat], turned: [Seat]) {
  <div class="voters {side.name}">
    <h4>"{side.label}: {voters.size}"</h4>
    <ul>
      for seat in voters {
        <li>
          if turned.has(seat) { <mark>{name_of(seat)}</mark> } else { {name_of(seat)} }
        </li>
      }
    </ul>
  </div>
}
