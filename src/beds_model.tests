// Plays random moves against both the real server and a plain model that's written from NOTES.md,
// and goes night by night. The saved rules would all hold on a server that refused every stay,
// so this is what shows that a fair one is saved, and that the lists are right.
import random { Rng }
import time
import extra/data_table { Query }
import server/scenarios { TestClient, kill, start }
import ../share/nights { in_words }
import ../share/profile { People }
import ./answers
import ./closing
import ./decisions
import ./household_list
import ./household_page
import ./main { play }
import ./offer_page
import ./resizing
import ./rooms
import ./samples { day, days_later, seen, seen_household, two_agreements }
import ./shelter
import ./stays

// As `two_agreements` makes them. A number is one more than its position.
const beds = [8, 5]
const months = [6, 9]

data Booked { household: Int, offer: Int, people: Int, first: time.Date, last: time.Date }

// It's always morning in UTC, so the far west is still on the day before `today`.
data Model {
  today: time.Date,
  opens: List<time.Date>,
  asked: List<time.Date?> = [none, none],
  sizes: List<People> = [5, 3, 4],
  last_nights: List<time.Date?> = [none, none, none],
  booked: List<Booked> = [],
}

fn after(date: time.Date, days: Int) -> time.Date { date.plus_days(days) else panic("that's soon") }

fn is_agreed(night: time.Date, opens: time.Date, offer: Int) -> Bool {
  opens <= night and opens.plus_months(months[offer]) is some(free) and night < free
}

fn Booked.has(self, night: time.Date) -> Bool { @first <= night <= @last }

fn Model.is_used_up(self, opens: time.Date, offer: Int) -> Bool {
  opens.plus_months(months[offer]) is some(free) and free < @today
}

fn Model.is_final(self, offer: Int) -> Bool { @is_used_up(@opens[offer], offer) }

fn Model.people(self, offer: Int, night: time.Date) -> Int {
  @booked.filter(it => it.offer == offer and it.has(night)).sum(it => it.people)
}

fn Model.has_bed(self, household: Int, night: time.Date) -> Bool {
  @booked.any(it => it.household == household and it.has(night))
}

fn Model.has_left(self, household: Int, night: time.Date) -> Bool {
  @last_nights[household] is some(last) and last < night
}

fn Model.can_sleep(self, household: Int, people: Int, offer: Int, night: time.Date) -> Bool {
  is_agreed(night, @opens[offer], offer)
    and is_agreed(night, @asked[offer] else @opens[offer], offer)
    and @people(offer, night) + people <= beds[offer]
    and not @has_bed(household, night)
    and not @has_left(household, night)
}

fn Model.first_bad_night(self, stay: Booked) -> time.Date? {
  stay.first.through(stay.last)
    .first_where(night => not @can_sleep(stay.household, stay.people, stay.offer, night))
}

fn Model.rooms(self, household: Int, first: time.Date) -> List<(Int, time.Date)> {
  var found = List<(Int, time.Date)>()
  for offer in 0..2 {
    if @is_final(offer) { continue }
    var night = first
    while @can_sleep(household, @sizes[household], offer, night) { night = after(night, 1) }
    if night > first { found.push((offer + 1, after(night, -1))) }
  }

  if found is [one, two] and two.1 > one.1 { [two, one] } else { found }
}

fn Model.needs(self) -> List<(Int, time.Date?)> {
  var found = List<(Int, time.Date?)>()
  for night in @today.through(after(@today, 29)) {
    for household in 0..3 {
      if @has_left(household, night) or found.any(row => row.0 == household + 1) { continue }

      if not @has_bed(household, night) { found.push((household + 1, night)) }
    }
  }

  found
}

// These cluster around the first of each month, so that stays often meet or just miss.
fn draw_day(edit rng: Rng) -> time.Date {
  after(day("03-01").plus_months(rng.below(10)) else panic("that's this year"), rng.below(3) - 1)
}

// Adds a stay, or changes the one at `position`.
fn book(olga: TestClient, edit model: Model, edit rng: Rng, position: Int?) {
  first = draw_day(edit rng)
  last = after(first, [-1, 0, 1, 29, 30, 31, 61, 92][rng.below(8)])
  household = rng.below(3)
  var rest = copy model
  var stay = Booked { household, offer: rng.below(2), people: model.sizes[household], first, last }
  if position is some(at) { stay = Booked { ..rest.booked.remove(at), first, last } }

  version = seen_household(olga, stay.household + 1)
  reply = olga.post_call(
    if position is some(at) {
      Server.stays.change(version, stay.offer + 1, id_of(olga, model.booked[at]), first, last)
    } else {
      Server.stays.place(version, stay.offer + 1, first, last)
    }
  )

  has_left = model.has_left(stay.household, last)
  is_outgrown = position is some(at)
    and stay.people != model.sizes[stay.household]
    and first.through(last).any(night => not model.booked[at].has(night))
  if last < first or has_left or is_outgrown or model.is_final(stay.offer) {
    expect reply.status() == 400
  } else if rest.first_bad_night(stay) is some(night) {
    expect reply.status() == 400 and reply.contains(`"message":"` + in_words(night))
  } else {
    expect reply.status() == 200
    model.booked = rest.booked + [stay]
  }
}

fn id_of(olga: TestClient, stay: Booked) -> Text {
  listed = olga.send(Server.household_page.get(stay.household + 1)).stays
  listed.first_where(it => it.nights.first == stay.first)?.id else panic("the server has it too")
}

fn unbook(olga: TestClient, edit model: Model, position: Int) {
  stay = copy model.booked[position]
  version = seen_household(olga, stay.household + 1)
  reply = olga.post_call(Server.stays.remove(version, stay.offer + 1, id_of(olga, stay)))
  expect reply.status() == if model.is_final(stay.offer) { 400 } else { 200 }
  if reply.status() == 200 { _ = model.booked.remove(position) }
}

fn close_or_reopen(olga: TestClient, edit model: Model, household: Int, night: time.Date) {
  version = seen_household(olga, household + 1)
  if model.last_nights[household] is not none {
    olga.send(Server.closing.reopen(version))
    model.last_nights[household] = none
    return
  }

  cuts_final = model.booked.any(
    it => it.household == household and it.last > night and model.is_final(it.offer)
  )
  expect olga.post_call(Server.closing.close(version, night)).status()
    == if cuts_final { 400 } else { 200 }
  if cuts_final { return }
  model.last_nights[household] = night
  model.booked.retain(it => it.household != household or it.first <= night)
  for edit stay in model.booked {
    if stay.household == household { stay.last = min(stay.last, night) }
  }
}

fn resize(olga: TestClient, edit model: Model, household: Int, size: People, first: time.Date) {
  var next = copy model, cuts_final = false
  next.sizes[household] = size
  next.booked = []
  for stay in model.booked {
    if stay.household != household or stay.last < first or stay.people == size {
      next.booked.push(stay)
      continue
    }

    if model.is_final(stay.offer) { cuts_final = true }
    if stay.first < first { next.booked.push(Booked { ..stay, last: after(first, -1) }) }
    next.booked.push(Booked { ..stay, people: size, first: max(stay.first, first) })
  }

  version = seen_household(olga, household + 1)
  reply = olga.post_call(Server.resizing.resize(version, size, first))
  crowded = first.through(day("12-31"))
    .first_where(night => [0, 1].any(offer => next.people(offer, night) > beds[offer]))
  if model.last_nights[household] is not none or first > model.today or cuts_final {
    expect reply.status() == 400
  } else if crowded is some(night) {
    expect reply.status() == 400 and reply.contains(`"message":"` + in_words(night))
  } else {
    expect reply.status() == 200
    expect seen_household(olga, household + 1).value.entries
      == version.value.entries + if next == model { 0 } else { 1 }
    model = next
  }
}

// Moves Palm Court's opening day or asks to, or has Ann agree to the request that's waiting.
fn move_opening(ann: TestClient, olga: TestClient, edit model: Model, opens: time.Date) {
  if model.is_final(0) or opens == model.opens[0] { return }
  if model.asked[0] is some(asked) {
    ann.send(Server.answers.agree_opening(seen(ann, 1)))
    (model.opens[0], model.asked[0]) = (asked, none)
    return
  }

  fits = model.booked.all(
    it => it.offer != 0 or it.first.through(it.last).all(night => is_agreed(night, opens, 0))
  )
  is_allowed = fits and not model.is_used_up(opens, 0)
  expect olga.post_call(Server.decisions.set_opening(seen(olga, 1), opens)).status()
    == if is_allowed { 200 } else { 400 }
  if not is_allowed { return }
  if after(model.opens[0], 2) <= model.today {
    model.asked[0] = opens
  } else {
    model.opens[0] = opens
  }
}

fn expect_agreement(olga: TestClient, model: Model, household: Int, night: time.Date) {
  for offer in 0..2 {
    listed = olga.send(Server.offer_page.get(offer + 1)).stays
    expect listed
        .map(it => (it.household else 0, Int(it.people), it.nights.first, it.nights.last))
        .sorted()
      == model.booked
        .filter(it => it.offer == offer)
        .map(it => (it.household + 1, it.people, it.first, it.last))
        .sorted()
    expect (olga.send(Server.shelter.taken(night)).get(offer + 1) else 0)
      == model.people(offer, night)
  }

  expect olga.send(Server.rooms.find(household + 1, night)).map(it => (it.number, it.last))
    == model.rooms(household, night)
  needy = olga.send(Server.household_list.find(:needing_beds, model.today, Query {})).rows
  expect needy.map(it => (it.number, it.needs_beds)) == model.needs()
}

test "the server places households as a plain model does" (seed: u32) with scenarios {
  set_time_limit(3m)
  play(() => {
    var people = two_agreements(), rng = random.new(seed)
    var model = Model { today: day("03-01"), opens: [day("03-01"), day("04-01")] }
    for turn in 1..=117 {
      (ann, olga) = copy people
      position = if model.booked.is_empty() { none } else { some(rng.below(model.booked.size)) }
      match rng.below(13) {
        0 if position is some(at) => unbook(olga, edit model, at)
        1 => close_or_reopen(olga, edit model, rng.below(3), draw_day(edit rng))
        2 => move_opening(ann, olga, edit model, after(day("03-01"), [0, 1, 30, 31][rng.below(4)]))
        3 | 4 => book(olga, edit model, edit rng, position)
        5 | 6 | 7 => {
          size = People.of(1 + rng.below(6)) else panic("that's a size")
          first = after(model.today, [2, 0, 0, -1, -15, -29, -30, -90][rng.below(8)])
          resize(olga, edit model, rng.below(3), size, first)
        }
        else => book(olga, edit model, edit rng, none)
      }

      if turn % 13 == 0 {
        people = days_later(30)
        model.today = after(model.today, 30)
      }

      if turn == 58 {
        kill()
        start([])
      }

      expect_agreement(people.1, model, rng.below(3), draw_day(edit rng))
    }
  })
}
