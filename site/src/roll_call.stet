// The record again, as a table with a row for each member.
import fields
import extra/data_table
import ./house { Seat, name_of, party_of, seats }
import ./record { Entry }

pub data MemberRow { seat: Seat, name: Text, party: Text, times_turned: Int }
pub MemberRow is fields.Fields

pub view RollCall(entries: List<Entry>) {
  live rows = seats.map(seat => member_row(seat, entries))
  live table = data_table.table(@rows, row => row.name, columns_for(entries))

  <data_table.Table
    table={@table}
    label="Each member's votes"
    cards={false}
    class="roll-call pin-first"
  >
    view cell(row, field) {
      if entries.first_where(entry => entry.bill.title == field) is some(entry) {
        <Vote entry={entry} seat={row.seat}/>
      } else {
        "{@table.cell_text(row, field)}"
      }
    }
  </data_table.Table>
}

fn member_row(seat: Seat, entries: [Entry]) -> MemberRow {
  times_turned = entries.count(entry => entry.turned.has(seat))
  MemberRow { seat, name: name_of(seat), party: party_of(seat).title, times_turned }
}

fn columns_for(entries: [Entry]) -> List<data_table.Column> {
  var columns: List<data_table.Column> = [
    data_table.column("name", "Member"), data_table.column("party", "Party"),
  ]
  for entry in entries {
    columns.push(data_table.column(entry.bill.title, entry.bill.title, has_data: false))
  }

  columns.push(data_table.column("times_turned", "Turned"))
  columns
}

view Vote(entry: Entry, seat: Seat) {
  live side = entry.vote_of(seat)

  if entry.turned.has(seat) {
    <mark>{@side.label}</mark>
  } else {
    <b class={@side.name}>{@side.label}</b>
  }
}
