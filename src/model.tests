// Plays random moves against both the real server and a plain model that's written from NOTES.md.
// The saved rules would all hold on a server that refused everything, so this is what shows that
// each fair move goes ahead, and that each route takes the step that it's named for.
import calls { Edit }
import random { Rng }
import time
import server/scenarios { TestClient, kill, start }
import ../share/ranking { Mark }
import ../share/stage { Action, Stage }
import ../share/terms { Beds, Cost, Money, Months, Terms }
import ./account { joined }
import ./answers
import ./board
import ./budget
import ./decisions
import ./main { play }
import ./offers
import ./samples { details, officer, palm_court, seen }

type Who = ann | bo | olga
type Status = waiting | checked | countered | accepted | opened | closed

// `cost` is the last checked estimate, and `asked` is the last counter's months.
data Plain {
  owner: Who,
  beds: Beds,
  months: Months,
  status: Status = :waiting,
  cost: Cost = 1,
  asked: Months = 1,
}

// Each action reads the figures that it needs. They're few and small, so ties and exact fits are
// common.
data Move { who: Who, number: Int, action: Action, cost: Cost, beds: Beds, months: Months }

// An offer's number is one more than its position.
data Model { budget: Money = 0, offers: List<Plain> = [] }

fn Model.total(self, statuses: [Status]) -> Money {
  Money.units(@offers.sum(offer => if statuses.has(offer.status) { offer.cost.units } else { 0 }))
}

fn Model.remaining(self) -> Money { @budget - @total([:countered, :accepted, :opened]) }

// Returns the offer as the move leaves it, or none if the move has to be refused.
fn Model.after(self, move: Move) -> Plain? {
  offer = @offers[move.number - 1]
  is_owners = move.action is :revise | :withdraw | :agree | :decline
  if move.who != if is_owners { offer.owner } else { Who.olga } { return none }
  can_pay = offer.cost <= @remaining()
  is_same = (move.beds, move.months) == (offer.beds, offer.months)
  match (move.action, offer.status) {
    (:revise, _) if is_same => offer
    (:revise, :waiting | :checked) => Plain {
      ..offer,
      beds: move.beds,
      months: move.months,
      status: :waiting,
    }
    (:check_estimate, :waiting | :checked) => Plain { ..offer, cost: move.cost, status: :checked }
    (:accept, :checked) if can_pay => Plain { ..offer, status: :accepted }
    (:counter, :checked) if can_pay and move.months > offer.months => Plain {
      ..offer,
      asked: move.months,
      status: :countered,
    }
    (:agree, :countered) => Plain { ..offer, months: offer.asked, status: :accepted }
    (:decline | :take_back, :countered) => Plain { ..offer, status: :checked }
    (:set_opening, :accepted | :opened) => Plain { ..offer, status: :opened }
    (:withdraw, :waiting | :checked | :countered)
      | (:turn_down, :waiting | :checked)
      | (:cancel, :accepted) => Plain { ..offer, status: :closed }
    else => none
  }
}

// The numbers and the marks. Every beds × months here divides 144, so these rates are exact.
fn Model.ranking(self) -> List<(Int, Mark)> {
  numbers = List
    .filled_by(@offers.size, i => i + 1)
    .filter(number => @offers[number - 1].status is :checked | :countered)
    .sorted_by(number => {
      offer = @offers[number - 1]
      (offer.cost.units * 144 / (offer.beds * offer.months), number)
    })

  var rows = List<(Int, Mark)>(), left = @remaining()
  for number in numbers {
    offer = @offers[number - 1]
    mark: Mark = if offer.status is :countered {
      :held
    } else if offer.cost <= left {
      :fits
    } else {
      :too_dear
    }

    if mark is :fits { left -= offer.cost }
    rows.push((number, mark))
  }

  rows
}

fn status_of(stage: Stage) -> Status {
  match stage {
    :submitted => :waiting
    :checked(_) => :checked
    :countered(_, _) => :countered
    :accepted(deal) => if deal.opens is none { :accepted } else { :opened }
    :withdrawn | :turned_down | :canceled => :closed
  }
}

fn terms_of(beds: Beds, months: Months) -> Terms { Terms { ..palm_court, beds, months } }

// Returns the reply's status.
fn send(clients: [TestClient], move: Move, offer: Plain) -> Int {
  (client, version) = (clients[Int(move.who)], seen(clients[Int(Who.olga)], move.number))
  call = match move.action {
    :revise => {
      (was, now) = (terms_of(offer.beds, offer.months), terms_of(move.beds, move.months))
      change = Edit.of(details(terms: was), details(terms: now))
      return client.post_call(Server.offers.revise(move.number, change)).status()
    }
    :withdraw => Server.answers.withdraw(version)
    :agree => Server.answers.agree(version)
    :decline => Server.answers.decline(version)
    :check_estimate => Server.decisions.check_estimate(version, move.cost)
    :accept => Server.decisions.accept(version)
    :counter => Server.decisions.counter(version, move.months)
    :take_back => Server.decisions.take_back(version)
    :turn_down => Server.decisions.turn_down(version, "No.")
    :set_opening => Server.decisions.set_opening(version, time.Date.parse("2027-04-01"))
    :cancel => Server.decisions.cancel(version, "Sold.")
  }

  client.post_call(call).status()
}

fn expect_agreement(clients: [TestClient], model: Model) {
  olga = clients[Int(Who.olga)]
  shown = olga.send(Server.board.overview()) else panic("she's an officer")
  expect shown.fund.budget == model.budget and shown.fund.remaining() == model.remaining()
  expect shown.fund.held == model.total([:countered])
  expect shown.ranking.map(row => (row.offer.number, row.mark)) == model.ranking()
  expect olga.send(Server.board.all_offers()).map(it => (it.beds, it.months, status_of(it.stage)))
    == model.offers.map(it => (it.beds, it.months, it.status))
}

fn draw_move(edit rng: Rng, model: Model) -> Move {
  // Older offers are mostly closed, so this chooses among the last six.
  number = model.offers.size - rng.below(min(model.offers.size, 6))
  Move {
    who: Who.all[rng.below(3)],
    number,
    action: Action.all[rng.below(Action.all.size)],
    cost: Money.units(10_000 * (1 + rng.below(4))),
    beds: 1 + rng.below(4),
    months: 1 + rng.below(4),
  }
}

// Most random moves are refused, so half of the time this looks for one that isn't.
fn choose_move(edit rng: Rng, model: Model) -> Move {
  var move = draw_move(edit rng, model)
  for _ in 0..rng.below(2) * 50 {
    if model.after(move) is some(next) and next.status is not :closed { break }
    move = draw_move(edit rng, model)
  }

  move
}

test "the server agrees with a plain model" (seed: u32) with scenarios {
  set_time_limit(3m)
  play(() => {
    clients = [joined("ann"), joined("bo"), officer("olga")]
    var model = Model {}, rng = random.new(seed)
    for turn in 0..120 {
      if turn % 12 == 0 {
        made = Plain {
          owner: Who.all[rng.below(2)],
          beds: 1 + rng.below(4),
          months: 1 + rng.below(2),
        }

        model.offers.push(made)
        making = Server.offers.make(details(terms: terms_of(made.beds, made.months)))
        expect clients[Int(made.owner)].send(making) == model.offers.size
      } else if turn % 12 == 1 {
        budget = max(model.budget - model.remaining() + Money.units(10_000 * (rng.below(8) - 1)), 0)
        reply = clients[Int(Who.olga)].post_call(Server.budget.set(Edit.of(model.budget, budget)))
        expect (reply.status() == 200) == (budget >= model.budget - model.remaining())
        if reply.status() == 200 { model.budget = budget }
      } else {
        move = choose_move(edit rng, model)
        status = send(clients, move, model.offers[move.number - 1])
        if model.after(move) is some(next) {
          expect status == 200
          model.offers[move.number - 1] = next
        } else {
          expect status is 400 | 403 | 404
        }
      }

      if turn == 80 {
        kill()
        start([])
      }

      expect_agreement(clients, model)
    }
  })
}
