import calls { Edit }
import server/scenarios { TestClient, kill, start, wait }
import ../share/terms { Contact, Details }
import ./account { joined }
import ./answers
import ./decisions
import ./history
import ./main { play }
import ./offer_page
import ./offers
import ./photos
import ./samples {
  counter_new_offer, days_later, details, officer_with, palm_court_opening, picture, seen,
  set_opening,
}

with scenarios

fn is_over_limit(error: calls.CallError) -> Bool { error.message.contains("300 changes today") }

test "an owner who has made 300 changes can only answer, until the next day" {
  set_time_limit(2m)
  play(() => {
    (ann, bo, olga) = (joined("ann"), joined("bo"), officer_with(50_000))
    for _ in 0..3 { counter_new_offer(ann, olga, 12_000, 9) }

    unchecked = ann.send(Server.offers.make(details()))
    ann.send(Server.photos.add(unchecked, picture()))
    id = copy ann.send(Server.offer_page.get(unchecked)).photo_ids[0]
    for _ in 5..300 {
      _ = ann.send(Server.offers.revise(1, Edit.of(details(), details())))
    }

    kill()
    start([])

    new_phone = Details { ..details(), contact: Contact { address: "14 Bay Road", phone: "1" } }
    for changed in [details(), new_phone, details(address: "9 Hill Street")] {
      edit_call = Server.offers.revise(unchecked, Edit.of(details(), changed))
      expect ann.send(edit_call) fails e and is_over_limit(e)
    }

    expect ann.send(Server.offers.make(details())) fails e and is_over_limit(e)
    for call in [
      Server.history.write(unchecked, "Hello?"),
      Server.photos.add(unchecked, picture()),
      Server.photos.remove(unchecked, id),
    ] {
      expect ann.send(call) fails e and is_over_limit(e)
    }

    ann.send(Server.answers.agree(seen(ann, 1)))
    ann.send(Server.answers.decline(seen(ann, 2), "No."))
    ann.send(Server.answers.withdraw(seen(ann, 3), "No."))
    olga.send(Server.decisions.check_estimate(seen(olga, unchecked), 9_000))
    _ = bo.send(Server.offers.make(details()))

    wait(24h)
    _ = ann.send(Server.offers.make(details()))
  })
}

test "an owner who has made 300 changes can still answer a request for another day" {
  play(() => {
    palm_court_opening("03-01")
    (ann, olga) = days_later(2)
    unchanged = Server.offers.revise(1, Edit.of(details(), details()))
    for _ in 0..300 { _ = ann.send(unchanged) }
    expect ann.send(unchanged) fails e and is_over_limit(e)
    set_opening(olga, "04-01")
    ann.send(Server.answers.decline_opening(seen(ann, 1)))
    set_opening(olga, "05-01")
    ann.send(Server.answers.agree_opening(seen(ann, 1)))
  })
}

fn offer_with_all_photos(owner: TestClient) -> Int {
  number = owner.send(Server.offers.make(details()))
  for _ in 0..8 { owner.send(Server.photos.add(number, picture())) }
  number
}

test "the busiest owner isn't stopped until they have 200 photos" {
  set_time_limit(2m)
  play(() => {
    (ann, olga) = (joined("ann"), officer_with(50_000))
    for _ in 0..25 {
      number = offer_with_all_photos(ann)
      _ = ann.send(Server.offers.revise(number, Edit.of(details(), details(address: "Elsewhere"))))
      ann.send(Server.history.write(number, "The gate is open."))
      olga.send(Server.decisions.check_estimate(seen(olga, number), 9_000))
    }

    one_more = ann.send(Server.offers.make(details()))
    expect ann.send(Server.photos.add(one_more, picture())) fails e and e.code == "too_many_files"
  })
}
