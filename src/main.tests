// Scenes run the real main on a simulated network, disk and clock.
import test_tabs { css }
import server/scenarios { TestClient, anonymous, wait }
import ../share/profile { Profile }
import ../share/terms { Beds, Cost, Months, Name, Terms }
import ./account { joined, signed_in }
import ./samples {
  checked_offer, day, details, officer_with, palm_court, seen, seen_household, set_opening,
}
import ./decisions
import ./history
import ./households
import ./offers
import ./stays

// Starts the server and runs a scene.
pub fn play(scene: fn()) {
  settings: [Str] = [
    "ADMIN_EMAIL=admin@example.com",
    "ADMIN_PASSWORD=a-password",
    "SMTP={scenarios.mail_relay_address("smtp")}",
    "MAIL_FROM=app@example.com",
    "SITE_URL=https://app.example",
  ]

  scenarios.run(main, settings: settings, scene)
}

// A board in the middle of its work, which `stet eval` can take pictures of. Returns an officer and
// an owner, whose offer 4 has been countered.
pub fn busy_island() -> (TestClient, TestClient) {
  olga = officer_with(150_000)
  owners = ["Celeste", "Winston", "Marisol", "Desmond"].map(name => joined(name))
  offers: List<(Name, Name, Beds, Months, Cost)> = [
    ("Hibiscus Guesthouse", "Portsmouth", 14, 9, 21_400),
    ("Flat over Baptiste's Bakery", "Roseau", 4, 12, 8_750),
    ("Trade Winds Inn", "Calibishie", 22, 6, 31_000),
    ("Palm Court", "Marigot", 8, 6, 10_800),
    ("Mango Tree Cottage", "Soufrière", 5, 10, 6_200),
    ("Harbour View Rooms and Apartments", "Scotts Head", 30, 8, 58_500),
    ("Sea Grape Lodge", "Grand Bay", 12, 6, 27_900),
    ("Garden Apartment", "Mahaut", 3, 4, 4_950.50),
  ]

  for i, (property, area, beds, months, cost) in offers {
    terms = Terms {
      ..palm_court,
      property,
      area,
      beds,
      months,
      estimate: if i < 3 or i % 2 == 0 { cost } else { cost + 1_200 },
    }

    _ = checked_offer(owners[i % 4], olga, cost, terms: terms, address: "1 Bay Road, {area}")
    wait(1h)
  }

  for number in 1..=3 { olga.send(Server.decisions.accept(seen(olga, number))) }
  set_opening(olga, "03-01")
  set_opening(olga, "04-10", number: 2)
  owners[3].send(Server.history.write(4, "The builder can start on Monday, if the timber comes."))
  olga.send(
    Server.decisions.counter(seen(olga, 4), 9, "Could you keep them until the school year ends?")
  )
  _ = owners[3].send(Server.offers.make(details(terms: Terms {
    ..palm_court,
    property: "River House",
  })))

  place_some_households(olga)
  (olga, copy owners[3])
}

fn place_some_households(olga: TestClient) {
  _ = olga.send(Server.households.record(samples.joseph))
  for name in ["Marie-Ange Baptiste and her grandchildren", "Charles", "Dorval"] {
    _ = olga.send(Server.households.record(Profile { name, size: 3, phone: none }))
  }

  stays = [
    (1, "03-01", "03-20"), (1, "05-01", "08-31"), (2, "03-01", "03-12"), (4, "03-01", "11-30"),
  ]
  for (household, first, last) in stays {
    olga.send(Server.stays.place(seen_household(olga, household), 1, day(first), day(last)))
  }
}

test "every screen opens without an error" with scenarios, test_tabs {
  play(() => {
    (olga, owner) = busy_island()
    screens: List<(TestClient, Text, Text)> = [
      (anonymous(), "/", "A Roof for a Room"),
      (copy owner, "/", "My offers"),
      (copy owner, "/new", "Offer beds for a repair"),
      (copy owner, "/offers/4", "Palm Court"),
      (copy owner, "/offers/9/edit", "Edit River House"),
      (copy olga, "/", "Recovery board"),
      (copy olga, "/offers", "All offers"),
      (copy olga, "/offers/1", "Hibiscus Guesthouse"),
      (copy olga, "/shelter", "Shelter"),
      (copy olga, "/households", "Households"),
      (copy olga, "/households/1", "Joseph"),
      (copy olga, "/budget", "Budget"),
      (signed_in("admin"), "/people", "People"),
    ]

    for (person, address, heading) in screens {
      tab = person.open_tab(address)
      expect tab.texts(css("h1")) == [heading]
      tab.close()
    }
  })
}
