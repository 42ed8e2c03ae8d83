import calls { Edit, Seen }
import time
import extra/data_table
import server/access_test { Customer }
import server/scenarios { TestClient, anonymous, wait }
import server/two_worlds
import ../share/profile { Profile }
import ../share/terms { Contact, Cost, Details, Terms }
import ./account { joined, signed_in }
import ./main { play }
import ./people { invited }
import ./samples {
  checked_offer, day, details, joseph, officer_with, palm_court, picture, place, seen,
  seen_household, two_agreements,
}
import ./budget
import ./closing
import ./decisions
import ./answers
import ./household_history { HouseholdVersion }
import ./household_list
import ./household_page
import ./households
import ./resizing
import ./stays
import ./offers
import ./offer_page
import ./photos

// This fails if a user can see or change what's another's, or use what's only for staff. It finds
// each export by itself. It calls board/overview "not tested", since that sends an owner nothing at
// all, which is proved. It would still fail if that changed, so don't list the route as an
// exception.
test "each route keeps users apart" with scenarios {
  set_time_limit(5m)
  access_test.run(play, set_up_users, [
    :shared("/_calls/account/join"),
    :shared("/_calls/reset/*"),
  ])
}

// The test above lets a `:shared` route send anything. This one plays a scene twice, changing only
// a secret, and fails if any route then sends an outsider something different.
test "only officers can tell what an owner's email address is" with scenarios {
  set_time_limit(5m)
  two_worlds.run(play, worlds => {
    (admin, (bo, _)) = (signed_in("admin"), invited("bo"))
    _ = worlds.secretly_either(
      owner: admin,
      outsiders: [bo, anonymous()],
      () => admin.post_call(Server.people.invite("Ann", "ann@example.com", :owner)),
      () => admin.post_call(Server.people.invite("Ann", "amy@example.com", :owner)),
    )
    try_the_rest(bo)
  })
}

test "another owner learns nothing of what's in an offer" with scenarios {
  set_time_limit(5m)
  two_worlds.run(play, worlds => {
    (ann, bo) = (joined("ann"), joined("bo"))
    other = Details {
      terms: Terms {
        ..palm_court,
        property: "Sea View",
        repair: "Rewire it.",
        estimate: 700,
        beds: 2,
      },
      contact: Contact { address: "9 Hill Street", phone: "555 0199" },
    }

    _ = worlds.secretly_either(
      owner: ann,
      outsiders: [bo, anonymous()],
      () => ann.post_call(Server.offers.make(details())),
      () => ann.post_call(Server.offers.make(other)),
    )
    try_the_rest(bo)
  })
}

// With either budget, Ann's first offer fits and her second doesn't.
test "an owner learns nothing of the budget, beyond their own mark" with scenarios {
  set_time_limit(20m)
  two_worlds.run(play, worlds => {
    (ann, olga) = (joined("ann"), officer_with(50_000))
    costs: List<Cost> = [1_000, 900_000, 2_000, 3_000, 4_000]
    for cost in costs { _ = checked_offer(ann, olga, cost) }
    for number in 3..=5 { olga.send(Server.decisions.counter(seen(ann, number), 9)) }
    _ = worlds.secretly_either(
      owner: olga,
      outsiders: [ann, anonymous()],
      () => olga.post_call(Server.budget.set(Edit.of(50_000, 10_000))),
      () => olga.post_call(Server.budget.set(Edit.of(50_000, 870_000.25))),
    )

    expect [1, 2, 3].map(number => ann.send(Server.offer_page.standing(number))?.mark)
      == [some(:fits), some(:too_dear), some(:held)]

    // Each of these needs a number and a revision that agree, or a right guess.
    ann.send(Server.answers.agree(seen(ann, 3)))
    ann.send(Server.answers.decline(seen(ann, 4)))
    ann.send(Server.answers.withdraw(seen(ann, 5)))
    answer_requests(ann, 3, olga)
    too_dear = seen(ann, 2)
    for call in [
      Server.decisions.accept(too_dear),
      Server.decisions.counter(too_dear, 9),
      Server.decisions.take_back(too_dear),
      Server.decisions.turn_down(too_dear, "No."),
      Server.decisions.set_opening(too_dear, none),
      Server.decisions.take_back_opening(too_dear),
      Server.decisions.cancel(too_dear, 0, "No."),
    ] {
      _ = ann.post_call(call)
    }

    _ = ann.post_call(Server.budget.set(Edit.of(10_000, 1)))
    try_the_rest(ann)
  })
}

// This and the test above say that they didn't try every search of the households. That route
// refuses an owner whatever its arguments.
//
// In one world Joseph has another phone number and note, goes on to Hill House, shrinks there and
// is closed, and there's another household.
test "an owner learns only a household's name, size and nights at her property" with scenarios {
  set_time_limit(10m)
  two_worlds.run(play, worlds => {
    place(two_agreements().1, :joseph, :palm, "03-01", "04-30")
    wait(24h * 61, jumps: 1)
    (ann, olga) = (signed_in("ann"), signed_in("olga"))
    _ = worlds.secretly(owner: olga, outsiders: [ann, anonymous()], () => {
      place(olga, :joseph, :hill, "05-01", "12-31")
      other = Profile { ..joseph, phone: "555 0100", note: "Has a dog." }
      _ = olga.send(Server.households.correct(1, Edit.of(joseph, other)))
      samples.resize(olga, :joseph, 2, "05-01")
      samples.close(olga, :joseph, "11-30")
      olga.post_call(Server.households.record(Profile { ..joseph, name: "Dorval" }))
    })

    samples.change_stay(olga, :joseph, "03-01", "04-29")
    place(olga, :baptiste, :palm, "03-01", "03-31")
    expect ann.send(Server.offer_page.get(1)).stays.size == 2

    // Each of these needs a number and a revision that agree, or a right guess.
    make_offers(ann, "ann", olga)
    (deal, id) = (seen(ann, 1), copy olga.send(Server.household_page.get(2)).stays[0].id)
    for call in [
      Server.stays.change(seen_household(olga, 2), 1, id, day("03-01"), day("03-02")),
      Server.stays.remove(seen_household(olga, 2), 1, id),
      Server.closing.reopen(seen_household(olga, 2)),
      Server.decisions.counter(deal, 9),
      Server.decisions.take_back(deal),
      Server.decisions.turn_down(deal, "No."),
      Server.decisions.take_back_opening(deal),
      Server.decisions.cancel(deal, 0, "No."),
    ] {
      _ = ann.post_call(call)
    }

    try_the_rest(ann)
  })
}

// `two_worlds` can't make up a picture, a mailed link or a household, so the outsiders send these
// in the scene.
fn try_the_rest(owner: TestClient) {
  _ = owner.post_call(Server.photos.add(1, picture()))
  _ = owner.post_call(Server.households.correct(1, Edit.of(joseph, joseph)))
  _ = owner.post_call(Server.household_list.find(:everyone, day("03-01"), data_table.Query {}))
  version = Seen.of(HouseholdVersion { number: 1, entries: 2 })
  _ = owner.post_call(Server.stays.place(version, 2, day("06-01"), day("06-30")))
  _ = owner.post_call(Server.resizing.resize(version, 2, day("03-01")))
  _ = invited("cy")  // A visitor follows the link, and sets a password.
}

// List what a lower role may use after `except`, so that a route that's added later is refused too.
const only_for_admins = """
  /_calls/people/* except /_calls/people/list /_calls/people/invite /_calls/people/withdraw
  /_calls/people/set_disabled /_calls/people/offers_of_disabled
  """

// This is called for each of two users, on one server. If the test can't make an export work, it
// prints a line to add here, and a release waits for that.
fn set_up_users(name: Str) -> Customer {
  (user, signed_out, admin) = (joined(name), joined("old-{name}"), signed_in("admin"))
  expect signed_out.post("/_calls/sign_out", "").status() == 204
  ((clerk, _), (leaver, leaver_id)) =
    (invited("clerk-{name}", :officer), invited("left-{name}", :officer))
  make_offers(user, name, admin)
  take_in_a_household(user, name, admin)

  // The test counters the newest.
  _ = checked_offer(user, admin, 9_000, address: "7 {name} Street")
  Customer {
    people: [user],
    staff: [copy admin, copy clerk],  // They may see every user's data.
    staff_only: [
      "/_calls/board/all_offers", "/_calls/budget/*", "/_calls/closing/*", "/_calls/decisions/*",

      "/_calls/history/mark_read", "/_calls/household_list/*", "/_calls/household_page/*",
      "/_calls/households/*",
      "/_calls/outlook/*", "/_calls/people/*", "/_calls/resizing/*", "/_calls/rooms/*",
      "/_calls/shelter/*", "/_calls/stays/*",
    ],
    refused: [(signed_out, "/_calls/account/my_name"), (clerk, only_for_admins)],
    leavers: [(leaver, admin.new_call(Server.people.set_disabled(leaver_id, true)))],
  }
}

// Leaves an offer at each stage that an owner can act on.
fn make_offers(owner: TestClient, name: Str, admin: TestClient) {
  budget = admin.send(Server.budget.current()).budget
  _ = admin.send(Server.budget.set(Edit.of(budget, budget + 100_000)))
  terms = Terms { ..palm_court, property: "{name}'s house" }
  numbers = [1, 2, 3, 4, 5].map(
    house => checked_offer(owner, admin, 9_000, terms: terms, address: "{house} {name} Street")
  )
  for number in numbers[1..] {
    admin.send(Server.decisions.counter(seen(owner, number), 9, named: numbers))
  }

  unchecked = owner.send(Server.offers.make(details(terms: terms)))
  owner.send(Server.photos.add(unchecked, picture()))
  flat = details(terms: Terms { ..terms, kind: :apartment })
  _ = owner.send(Server.offers.revise(unchecked, Edit.of(details(terms: terms), flat)))
  owner.send(Server.answers.agree(seen(owner, numbers[1])))
  owner.send(Server.answers.withdraw(seen(owner, numbers[3])))
  owner.send(Server.answers.decline(seen(owner, numbers[2])))
  answer_requests(owner, numbers[1], admin)
}

// Gives the owner one more agreement, which has a stay.
fn take_in_a_household(owner: TestClient, name: Str, admin: TestClient) {
  number = checked_offer(owner, admin, 9_000, address: "6 {name} Street")
  admin.send(Server.decisions.accept(seen(owner, number)))
  admin.send(Server.decisions.set_opening(seen(owner, number), day("06-01")))
  household = admin.send(Server.households.record(Profile { ..joseph, name: "{name}'s guests" }))
  admin.send(
    Server.stays.place(seen_household(admin, household), number, day("06-01"), day("06-30"))
  )
}

// Declines a request for another opening day, agrees to one, and leaves one waiting.
fn answer_requests(owner: TestClient, number: Int, admin: TestClient) {
  today = time.date(admin.send(Server.offer_page.get(number)).listed.made_at)
  admin.send(Server.decisions.set_opening(seen(owner, number), today))
  wait(72h, jumps: 1)
  admin.send(Server.decisions.set_opening(seen(owner, number), none))
  owner.send(Server.answers.decline_opening(seen(owner, number)))
  admin.send(Server.decisions.set_opening(seen(owner, number), today.plus_days(1)))
  owner.send(Server.answers.agree_opening(seen(owner, number)))
  admin.send(Server.decisions.set_opening(seen(owner, number), none))
}
