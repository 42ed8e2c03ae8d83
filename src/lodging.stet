// Whether a stay fits an agreement, and if not, the first night on which it doesn't.
import time
import ../share/nights { Nights }
import ../share/profile { People }
import ../share/terms { Beds, Terms }
import ./offer { Offer }

// `people` is the household's size on those nights, which may not be its present size.
pub data Stay { household: Int, people: People, nights: Nights } where nights.first <= nights.last

// What an agreement with an opening day has for households. `asked` is the nights that it would
// have if its owner agreed to the request that's waiting, or none if that would clear the day. With
// no request, they're the agreed nights.
pub data Lodging { beds: Beds, agreed: Nights, asked: Nights? }

pub fn Lodging.of(offer: Offer) -> Lodging? {
  :accepted(deal) = offer.stage else return none
  Terms { beds, months, .. } = offer.terms
  opens = try deal.opens
  would_open = if deal.request is some(request) { request.opens } else { some(opens) }
  Lodging { beds, agreed: Nights(opens, months), asked: would_open.map(day => Nights(day, months)) }
}

pub fn beds_taken(stays: [Stay], night: time.Date) -> Int {
  stays.sum(stay => if stay.nights.has(night) { stay.people } else { 0 })
}

// If a night has several, the first of these is given.
pub type Trouble = not_agreed | not_asked_for | other_stay | too_few_beds

pub data Obstacle { night: time.Date, trouble: Trouble }

// What a night is refused for, written apart from the code that looks for one.
pub spec fn has_trouble(
  lodging: Lodging,
  night: time.Date,
  guests: [Stay],
  others: [Stay],
  trouble: Trouble,
) -> Bool {
  match trouble {
    :not_agreed => night < lodging.agreed.first or night > lodging.agreed.last
    :not_asked_for => not (lodging.asked is some(asked) and asked.first <= night <= asked.last)
    :other_stay => any other in others { other.nights.first <= night <= other.nights.last }
    :too_few_beds => people_in(guests, night) > lodging.beds
  }
}

pub spec fn people_in(stays: [Stay], night: time.Date) -> Int {
  stays.sum(stay => if stay.nights.first <= night <= stay.nights.last { stay.people } else { 0 })
}

// The earliest of the wanted nights that can't be had. `guests` is all the agreement's stays,
// including the wanted one, and `others` is the household's other stays.
pub fn Lodging.first_obstacle(self, wanted: Nights, guests: [Stay], others: [Stay]) -> Obstacle? {
  require wanted.first <= wanted.last

  // The reason that's given is true of the night that's named.
  claim if result is some(found) {
    wanted.first <= found.night <= wanted.last
      and has_trouble(self, found.night, guests, others, found.trouble)
  }

  // No trouble is missed, and none comes sooner.
  claim every night: time.Date, trouble: Trouble {
    if wanted.first <= night <= wanted.last and has_trouble(self, night, guests, others, trouble) {
      result is some(found) and found.night <= night
    }
  }

  not_asked_for = if @asked is some(asked) { first_outside(wanted, asked) } else { wanted.first }
  var earliest = earlier(none, first_outside(wanted, @agreed), :not_agreed)
  earliest = earlier(earliest, not_asked_for, :not_asked_for)
  earliest = earlier(earliest, first_shared(wanted, others), :other_stay)
  earlier(earliest, first_crowded(wanted, guests, @beds), :too_few_beds)
}

// The last night to which the wanted stay could run, or none if its first can't be had. Here
// `guests` doesn't include it.
pub fn Lodging.last_unbroken(self, wanted: Stay, guests: [Stay], others: [Stay]) -> time.Date? {
  obstacle =
    @first_obstacle(wanted.nights, guests + [wanted], others) else return wanted.nights.last
  if obstacle.night == wanted.nights.first { none } else { obstacle.night.plus_days(-1) }
}

fn earlier(found: Obstacle?, night: time.Date?, trouble: Trouble) -> Obstacle? {
  day = night else return found
  if found is some(obstacle) and obstacle.night <= day {
    found
  } else {
    Obstacle { night: day, trouble }
  }
}

fn first_outside(wanted: Nights, allowed: Nights) -> time.Date? {
  require wanted.first <= wanted.last
  claim if result is some(found) { wanted.has(found) and not allowed.has(found) }
  claim every night: time.Date {
    if wanted.has(night) and not allowed.has(night) { result is some(found) and found <= night }
  }

  if not allowed.has(wanted.first) { return wanted.first }
  if wanted.last <= allowed.last { return none }
  allowed.last.plus_days(1) else panic("a later night is wanted")
}

fn first_shared(wanted: Nights, others: [Stay]) -> time.Date? {
  require wanted.first <= wanted.last
  claim if result is some(found) {
    wanted.has(found) and any other in others { other.nights.has(found) }
  }

  claim every night: time.Date {
    if wanted.has(night) and any other in others { other.nights.has(night) } {
      result is some(found) and found <= night
    }
  }

  others
    .filter(other => other.nights.first <= wanted.last and wanted.first <= other.nights.last)
    .map(other => max(other.nights.first, wanted.first))
    .min()
}

// The beds only fill up on a night when somebody arrives, so the rest needn't be counted.
fn first_crowded(wanted: Nights, guests: [Stay], beds: Beds) -> time.Date? {
  claim if result is some(found) { wanted.has(found) and people_in(guests, found) > beds }
  claim every night: time.Date {
    if wanted.has(night) and people_in(guests, night) > beds {
      result is some(found) and found <= night
    }
  }

  nights = arrivals(guests, wanted.first)
  nights.filter(night => night <= wanted.last and beds_taken(guests, night) > beds).min()
}

// The nights on which stays begin, each once. One that has begun by `from` counts from then.
fn arrivals(guests: [Stay], from: time.Date) -> List<time.Date> {
  claim every night in result { from <= night }
  claim every night: time.Date {
    if from <= night and people_in(guests, night) > 0 {
      any arrival in result {
        arrival <= night and people_in(guests, night) <= people_in(guests, arrival)
      }
    }
  }

  nights = Set.of(guests.map(stay => max(stay.nights.first, from))).keys()
  prove every stay in guests { nights.has(max(stay.nights.first, from)) }
  prove every night: time.Date {
    if from <= night and people_in(guests, night) > 0 {
      any arrival in nights {
        arrival <= night and people_in(guests, night) <= people_in(guests, arrival)
      }
    }
  } by {
    if from <= night and people_in(guests, night) > 0 {
      last_arrival_is_as_full(guests, from, night)
    }
  }

  nights
}

// Everyone who is there on a night was there when the last of them arrived.
proof fn last_arrival_is_as_full(guests: [Stay], from: time.Date, night: time.Date) {
  require from <= night, people_in(guests, night) > 0
  claim any stay in guests {
    arrival = max(stay.nights.first, from)
    arrival <= night and people_in(guests, night) <= people_in(guests, arrival)
  }

  latest =
    guests.filter(stay => stay.nights.has(night)).max_by(stay => stay.nights.first) else return
  arrival = max(latest.nights.first, from)
  prove every stay in guests {
    if stay.nights.has(night) { stay.nights.has(arrival) }
  }

  prove guests.has(latest) and people_in(guests, night) <= people_in(guests, arrival)
}
