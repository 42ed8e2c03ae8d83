// Plays random moves against both the real server and a plain model that's written from NOTES.md.
// The saved rules would all hold on a server that refused everything, so this is what shows that
// each fair move goes ahead, and that each route takes the step that it's named for.
import calls { Edit }
import random { Rng }
import time
import server/scenarios { TestClient, kill, start, wait }
import ../share/ranking { Mark }
import ../share/stage { Action, DayRequest, Stage }
import ../share/terms { Beds, Cost, Money, Months, Paid, Terms }
import ./account { joined, signed_in }
import ./answers
import ./board
import ./budget
import ./decisions
import ./main { play }
import ./offers
import ./samples { details, officer, palm_court, seen }

const estimate: Cost = 200  // Every owner's. A check is for $100 to $400.

type Who = ann | bo | olga
type Status = waiting | checked | countered | accepted | closed

// `cost` is the last checked estimate, and `asked` is the last counter's months. `request` holds
// the opening day that the owner has been asked for, if they have. `dealt` is the day of the deal.
data Plain {
  owner: Who,
  beds: Beds,
  months: Months,
  status: Status = :waiting,
  cost: Cost = 1,
  asked: Months = 1,
  dealt: time.Date? = none,
  opens: time.Date? = none,
  request: DayRequest? = none,
  paid: Paid = 0,
}

// Each action reads the figures that it needs. They're few and small, so ties and exact fits are
// common.
data Move {
  who: Who,
  number: Int,
  action: Action,
  cost: Cost,
  beds: Beds,
  months: Months,
  day: time.Date?,
  paid: Paid,
}

// An offer's number is one more than its position. It's always morning in UTC, so the far west is
// still on the day before `today`.
data Model { today: time.Date, budget: Money = 0, offers: List<Plain> = [] }

fn Model.total(self, statuses: [Status]) -> Money {
  Money.units(@offers.sum(offer => if statuses.has(offer.status) { offer.cost.units } else { 0 }))
}

fn Model.paid(self) -> Money { Money.units(@offers.sum(offer => offer.paid.units)) }

fn Model.remaining(self) -> Money { @budget - @total([:countered, :accepted]) - @paid() }

// Returns the offer as the move leaves it, or none if the move has to be refused.
fn Model.after(self, move: Move) -> Plain? {
  offer = @offers[move.number - 1]
  is_owners =
    move.action is :revise | :withdraw | :agree | :decline | :agree_opening | :decline_opening
  if move.who != if is_owners { offer.owner } else { Who.olga } { return none }
  can_pay = offer.cost <= @remaining()
  is_lower = offer.cost < estimate
  is_same = (move.beds, move.months) == (offer.beds, offer.months)
  has_begun = offer.opens is some(first) and time.days_between(first, @today) >= 2
  has_ended = offer.opens?.plus_months(offer.months) is some(free) and free < @today
  is_asking = offer.request is not none
  is_used_up = move.day?.plus_months(offer.months) is some(free) and free < @today
  is_before_deal =
    (move.day, offer.dealt) is (some(day), some(dealt)) and time.days_between(day, dealt) >= 2
  match (move.action, offer.status) {
    (:revise, _) if is_same => offer
    _ if has_ended => none
    (:revise, :waiting | :checked) => Plain {
      ..offer,
      beds: move.beds,
      months: move.months,
      status: :waiting,
    }
    (:check_estimate, :waiting | :checked) => Plain { ..offer, cost: move.cost, status: :checked }
    (:accept, :checked) if can_pay and not is_lower => Plain {
      ..offer,
      status: :accepted,
      dealt: @today,
    }
    (:counter, :checked)
      if can_pay and move.months >= offer.months + if is_lower { 0 } else { 1 } => Plain {
        ..offer,
        asked: move.months,
        status: :countered,
      }
    (:agree, :countered) => Plain { ..offer, months: offer.asked, status: :accepted, dealt: @today }
    (:decline | :take_back, :countered) => Plain { ..offer, status: :checked }
    (:set_opening | :request_opening, _) if is_used_up or is_before_deal => none
    (:set_opening | :request_opening, :accepted) if not has_begun => Plain {
      ..offer,
      opens: move.day,
    }
    (:set_opening | :request_opening, :accepted)
      if not is_asking and move.day != offer.opens => Plain {
        ..offer,
        request: DayRequest { opens: move.day },
      }
    (:agree_opening, _) if offer.request is some(asked) => Plain {
      ..offer,
      opens: asked.opens,
      request: none,
    }
    (:decline_opening | :take_back_opening, _) if is_asking => Plain { ..offer, request: none }
    (:cancel, :accepted) if offer.opens is none and move.paid <= offer.cost => Plain {
      ..offer,
      status: :closed,
      paid: move.paid,
    }
    (:withdraw, :waiting | :checked | :countered) | (:turn_down, :waiting | :checked) => Plain {
      ..offer,
      status: :closed,
    }
    else => none
  }
}

// The numbers and the marks. Every beds × months here divides 144, so these rates are exact.
fn Model.ranking(self) -> List<(Int, Mark)> {
  numbers = List
    .filled_by(@offers.size, i => i + 1)
    .filter(number => @offers[number - 1].status is :checked | :countered)
    .sorted_by(number => {
      offer = @offers[number - 1]
      (offer.cost.units * 144 / (offer.beds * offer.months), number)
    })

  var rows = List<(Int, Mark)>(), left = @remaining()
  for number in numbers {
    offer = @offers[number - 1]
    mark: Mark = if offer.status is :countered {
      :held
    } else if offer.cost <= left {
      :fits
    } else {
      :too_dear
    }

    if mark is :fits { left -= offer.cost }
    rows.push((number, mark))
  }

  rows
}

fn status_of(stage: Stage) -> Status {
  match stage {
    :submitted => :waiting
    :checked(_) => :checked
    :countered(_, _) => :countered
    :accepted(_) => :accepted
    :withdrawn | :turned_down | :canceled => :closed
  }
}

fn terms_of(beds: Beds, months: Months) -> Terms { Terms { ..palm_court, estimate, beds, months } }

// Returns the reply's status.
fn send(clients: [TestClient], move: Move, offer: Plain) -> Int {
  (client, version) = (clients[Int(move.who)], seen(clients[Int(Who.olga)], move.number))
  named = List.filled_by(10, i => i + 1)  // All the offers are at one address.
  call = match move.action {
    :revise => {
      (was, now) = (terms_of(offer.beds, offer.months), terms_of(move.beds, move.months))
      change = Edit.of(details(terms: was), details(terms: now))
      return client.post_call(Server.offers.revise(move.number, change)).status()
    }
    :withdraw => Server.answers.withdraw(version)
    :agree => Server.answers.agree(version)
    :decline => Server.answers.decline(version)
    :check_estimate => Server.decisions.check_estimate(version, move.cost)
    :accept => Server.decisions.accept(version, named: named)
    :counter => Server.decisions.counter(version, move.months, named: named)
    :take_back => Server.decisions.take_back(version)
    :turn_down => Server.decisions.turn_down(version, "No.")
    :set_opening | :request_opening => Server.decisions.set_opening(version, move.day)
    :agree_opening => Server.answers.agree_opening(version)
    :decline_opening => Server.answers.decline_opening(version)
    :take_back_opening => Server.decisions.take_back_opening(version)
    :cancel => Server.decisions.cancel(version, move.paid, "Sold.")
  }

  client.post_call(call).status()
}

fn expect_agreement(clients: [TestClient], model: Model) {
  olga = clients[Int(Who.olga)]
  shown = olga.send(Server.board.overview()) else panic("she's an officer")
  expect shown.fund.budget == model.budget and shown.fund.remaining() == model.remaining()
  expect shown.fund.held == model.total([:countered]) and shown.fund.paid == model.paid()
  expect shown.ranking.map(row => (row.offer.number, row.mark)) == model.ranking()
  listed = olga.send(Server.board.all_offers())
  expect listed.map(it => (it.beds, it.months, status_of(it.stage)))
    == model.offers.map(it => (it.beds, it.months, it.status))
  expect listed.map(it => if it.stage is :accepted(deal) {
    (deal.opens, deal.request)
  } else {
    (none, none)
  }) == model.offers.map(it => (it.opens, it.request))
}

fn draw_move(edit rng: Rng, model: Model) -> Move {
  // Older offers are mostly closed, so this chooses among the last six.
  number = model.offers.size - rng.below(min(model.offers.size, 6))
  days = [0, 0, 8, 9, -1, -2, -31, -32][rng.below(8)]
  Move {
    who: Who.all[rng.below(3)],
    number,
    action: Action.all[rng.below(Action.all.size)],
    cost: Money.units(10_000 * (1 + rng.below(4))),
    beds: 1 + rng.below(4),
    months: 1 + rng.below(4),
    paid: Money.units(10_000 * rng.below(4)),
    day: if rng.below(5) == 0 { none } else { model.today.plus_days(days) },
  }
}

// Most random moves are refused, so two times in three this looks for one that isn't. Few offers
// would get as far as a request, so half of those times it looks for one that makes or changes a
// deal.
fn choose_move(edit rng: Rng, model: Model) -> Move {
  var move = draw_move(edit rng, model)
  (tries, wants_deal) = [(0, false), (50, false), (300, true)][rng.below(3)]
  for _ in 0..tries {
    if model.after(move) is some(next) and next.status is not :closed {
      if not wants_deal or (next.status is :accepted and next != model.offers[move.number - 1]) {
        break
      }
    }

    move = draw_move(edit rng, model)
  }

  move
}

test "the server agrees with a plain model" (seed: u32) with scenarios {
  set_time_limit(3m)
  play(() => {
    var clients = [joined("ann"), joined("bo"), officer("olga")]
    var model = Model { today: time.Date.parse("2027-03-01") else panic("that's a date") }
    var rng = random.new(seed)
    for turn in 0..120 {
      if turn % 12 == 0 {
        made = Plain {
          owner: Who.all[rng.below(2)],
          beds: 1 + rng.below(4),
          months: 1 + rng.below(2),
        }

        model.offers.push(made)
        making = Server.offers.make(details(terms: terms_of(made.beds, made.months)))
        expect clients[Int(made.owner)].send(making) == model.offers.size
      } else if turn % 12 == 1 {
        budget = max(model.budget - model.remaining() + Money.units(10_000 * (rng.below(8) - 1)), 0)
        reply = clients[Int(Who.olga)].post_call(Server.budget.set(Edit.of(model.budget, budget)))
        expect (reply.status() == 200) == (budget >= model.budget - model.remaining())
        if reply.status() == 200 { model.budget = budget }
      } else {
        move = choose_move(edit rng, model)
        status = send(clients, move, model.offers[move.number - 1])
        if model.after(move) is some(next) {
          expect status == 200
          model.offers[move.number - 1] = next
        } else {
          expect status is 400 | 403 | 404
        }
      }

      if turn % 12 == 6 {
        wait(24h * 10)
        model.today = model.today.plus_days(10) else panic("that's this year")
        clients = [signed_in("ann"), signed_in("bo"), signed_in("olga")]
      }

      if turn == 80 {
        kill()
        start([])
      }

      expect_agreement(clients, model)
    }
  })
}
