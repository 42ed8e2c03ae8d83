// Where an officer finds a household room, and places it there.
import calls { Seen }
import icons { Icon }
import locale
import time
import extra/data_table { actions_column, column }
import ../../share/nights { has_left_by }
import ../../src/household_history { HouseholdVersion }
import ../../src/household_page { HouseholdPage, ListedStay }
import ../../src/rooms { Room }
import ./disabled_owners { DisabledOwnerBadge }
import ./layout { Field }
import ./offer_cells { PlaceCell }
import ./stay_dialogs { PlaceDialog }
import ./today { today }

pub view RoomFinder(household: HouseholdPage, seen: Seen<HouseholdVersion>) {
  live day = today()
  var first: time.Date? = @day.date

  // This is kept outside the rows, so that its dialog lasts if someone else takes the beds.
  var chosen: (Room, time.Date)? = none

  <div class="card stack rooms">
    <h2><Icon name={icons.search}/>"Find room"</h2>
    <Field label="From the night of" type="date" value={edit @first} data-never-store=""/>
    if @first is some(night) {
      if household.stays.first_where(it => it.nights.has(night)) is some(stay) {
        until = end_of_run(stay, household.stays)
        <p class="muted">
          "{household.profile.name} is at {stay.property} that night, and until {locale.date(until)}."
        </p>
      } else if household.last_night is some(last) and has_left_by(last, night) {
        <p class="muted">
          "{household.profile.name} is closed, and has no nights after {locale.date(last)}."
        </p>
      } else {
        <Rooms household={household.number} first={night} on.choose={@chosen = (value, night)}/>
      }
    }
  </div>
  if @chosen is some((room, night)) {
    <PlaceDialog
      household={household}
      room={room}
      first={night}
      seen={seen}
      on.close={@chosen = none}
    />
  }
}

// The last night of this stay, or of those that follow it unbroken at the same agreement. `stays`
// has the earliest first.
fn end_of_run(stay: ListedStay, stays: [ListedStay]) -> time.Date {
  var last = stay.nights.last
  for next in stays {
    if next.number == stay.number and next.nights.first == last.plus_days(1) {
      last = next.nights.last
    }
  }

  last
}

view Rooms(household: Int, first: time.Date, on.choose: Room) {
  live rooms = Server.rooms.find(household, first)
  live columns = [
    column("property", "Agreement", sortable: false, cell_class: "wrap"),
    column("last", "Room until", sortable: false),
    actions_column("Choose", width: 130),
  ]
  live table = data_table.table(@rooms, room => "{room.number}", @columns)

  if @rooms.failure is some(failure) {
    <p class="alert danger">{failure.message}</p>
  } else {
    <data_table.Table table={@table} label="Rooms" empty="No agreement has room that night.">
      view cell(room, field) {
        match field {
          "property" => {
            <div>
              <PlaceCell number={room.number} property={room.property} area={room.area}/>
              <DisabledOwnerBadge number={room.number}/>
            </div>
          }
          "last" => <span class="until">{locale.date(room.last)}</span>
          else => {
            if room.is_own {
              <span class="badge">"Your own"</span>
            } else {
              <button class="small" aria-label="Choose {room.property}" on.click={on.choose(room)}>
                "Choose"
              </button>
            }
          }
        }
      }
    </data_table.Table>
    if @table.page_count > 1 { <data_table.Footer table={@table}/> }
  }
}
