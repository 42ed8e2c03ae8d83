import test_tabs { css }
import server/scenarios { TestClient, becomes_true, wait }
import ./account { joined }
import ./main { play }
import ./samples { checked_offer, details, estimated_at, officer_with, picture, seen }
import ./decisions
import ./answers
import ./board
import ./offers
import ./photos
import ./people { promote }

with scenarios

fn unread_notes(officer: TestClient) -> List<Text> {
  board = officer.send(Server.board.overview()) else panic("that's an officer")
  board.unread.map(note => note.text)
}

test "the history says who did what, with the figures of the time" with test_tabs {
  play(() => {
    (ann, olga) = (joined("ann"), officer_with(20_000))
    number = checked_offer(ann, olga, 10_000, terms: estimated_at(9_000))
    olga.send(Server.decisions.counter(seen(olga, number), 12, "Families need a full year."))
    ann.send(Server.answers.decline(seen(ann, number), "I could do nine."))
    olga.send(Server.decisions.counter(seen(olga, number), 9))
    ann.send(Server.answers.agree(seen(ann, number)))
    tab = ann.open_tab("/offers/{number}")
    expect tab.texts(css(".timeline p")) == [
      "ann offered 8 beds for 6 months, for a $9,000 repair.",
      "olga checked the estimate at $10,000.",
      "olga asked for 12 months instead of 6.",
      "ann declined the extra months.",
      "olga asked for 9 months instead of 6.",
      "ann agreed to 8 beds for 9 months, so the $10,000 repair is accepted.",
    ]
    expect tab.texts(css("blockquote")) == ["Families need a full year.", "I could do nine."]
  })
}

test "an owner who has an officer's name, and then the role, can't pass for the office"
    with test_tabs {
  play(() => {
    (ann, olga) = (joined("ann", alias: "olga"), officer_with(30_000))
    number = ann.send(Server.offers.make(details()))
    ann.send(Server.history.write(number, "This is approved."))
    olga.send(Server.history.write(number, "It isn't."))
    tab = each(ann, olga).open_tab("/offers/{number}")
    expect tab.texts(css(".is-message p")) == ["olga wrote:", "olga wrote:"]
    expect tab.texts(css(".timeline .badge")) == ["Owner", "Owner", "Office"]

    promote("ann")
    ann.send(Server.history.write(number, "It is now."))
    tab.reload()
    expect tab.texts(css(".timeline .badge")) == ["Owner", "Owner", "Office", "Owner"]
  })
}

test "every kind of entry shows its side, whatever its author's name and role" with test_tabs {
  play(() => {
    (ann, olga) = (joined("ann", alias: each("olga", "Office")), officer_with(30_000))
    number = checked_offer(ann, olga, 12_000)
    if each(false, true) { promote("ann") }
    ann.send(Server.photos.add(number, picture()))
    olga.send(Server.decisions.counter(seen(olga, number), 9))
    ann.send(Server.answers.decline(seen(ann, number)))
    olga.send(Server.decisions.counter(seen(olga, number), 8))
    ann.send(Server.answers.agree(seen(ann, number)))
    olga.send(Server.decisions.cancel(seen(olga, number), 0, "Sold."))
    sides = olga.open_tab("/offers/{number}").texts(css(".timeline .badge"))
    expect sides == ["Owner", "Office", "Owner", "Office", "Owner", "Office", "Owner", "Office"]
  })
}

test "an owner and the office write to each other, and nobody else can join in" with test_tabs {
  play(() => {
    (ann, olga) = (joined("ann"), officer_with(20_000))
    number = checked_offer(ann, olga, 10_000)
    before_message = seen(olga, number)
    (home, office) = (ann.open_tab("/offers/{number}"), olga.open_tab("/offers/{number}"))
    home.type("Write to the office", "The gate is open.")
    home.click("Send")
    expect becomes_true(2s, () => office.is_visible("The gate is open."))
    expect home.value("Write to the office") == ""
    expect joined("bo").send(Server.history.write(number, "Hello")) fails e and e.kind is :not_found
    olga.send(Server.decisions.accept(before_message))
  })
}

test "an owner's note waits on the board until an officer answers it or marks it" with test_tabs {
  play(() => {
    (ann, olga) = (joined("ann"), officer_with(20_000))
    number = checked_offer(ann, olga, 10_000)
    ann.send(Server.history.write(number, "When will you decide?"))
    olga.send(Server.decisions.counter(seen(olga, number), 9))
    tab = olga.open_tab("/")
    tab.click("Messages (1)")
    expect tab.texts(css("blockquote")) == ["When will you decide?"]
    olga.send(Server.history.write(number, "Today.", entries_seen: 4))
    expect becomes_true(2s, () => tab.is_visible("No owner is waiting for an answer."))

    ann.send(Server.answers.decline(seen(ann, number), "I could do eight."))
    wait(1m)
    ann.send(Server.history.write(number, "Or seven."))
    tab.reload()
    expect tab.texts(css("blockquote")) == ["I could do eight.", "Or seven."]
    tab.click(css("li:first-child button"))
    expect tab.is_visible("Messages (1)") and tab.texts(css("blockquote")) == ["Or seven."]
  })
}

test "a note that crosses with an officer's reply stays on the board" with test_tabs {
  play(() => {
    (ann, olga) = (joined("ann"), officer_with(20_000))
    number = checked_offer(ann, olga, 10_000)
    ann.send(Server.history.write(number, "When will you decide?"))
    tab = olga.open_tab("/offers/{number}")
    tab.type("Write to the owner", "Today.")
    tab.set_network(:late_request(1s))
    tab.click("Send")
    ann.send(Server.history.write(number, "Wait, the east wall has just come down."))
    wait(10s)
    expect unread_notes(olga) == ["Wait, the east wall has just come down."]
  })
}

test "an officer clears just the notes that were on their screen, whatever the network does"
    with test_tabs {
  set_time_limit(2m)
  play(() => {
    (ann, olga) = (joined("ann"), officer_with(20_000))
    number = checked_offer(ann, olga, 10_000)
    olga.send(Server.decisions.counter(seen(olga, number), 9))
    ann.send(Server.history.write(number, "Seen."))
    is_reply = each(true, false)
    tab = olga.open_tab(if is_reply { "/offers/1" } else { "/?show=messages" })
    if is_reply { tab.type("Write to the owner", "Thank you.") }
    tab.set_network(
      each(:late_request(1s), :lost_request(1), :lost_reply(1), :repeat(5s), :offline)
    )
    tab.click(if is_reply { "Send" } else { "Mark Palm Court as read" })
    ann.send(
      each(
        Server.history.write(number, "Unseen."),
        Server.answers.decline(seen(ann, number), "Unseen."),
        Server.answers.withdraw(seen(ann, number), "Unseen."),
      )
    )
    tab.set_network(:ok)
    wait(45s)
    expect unread_notes(olga) == ["Unseen."]
  })
}

test "an owner can leave ten unread messages on an offer" {
  play(() => {
    (ann, olga) = (joined("ann"), officer_with(20_000))
    hello = Server.history.write(checked_offer(ann, olga, 10_000), "Hello?")
    for _ in 0..10 { ann.send(hello) }
    expect ann.send(hello) fails e and e.message.contains("10 of your messages still to read")
    olga.send(Server.history.write(1, "Hello.", entries_seen: 12))
    ann.send(hello)
  })
}

test "an owner can't bury the board by making offers, writing on them and withdrawing them" {
  play(() => {
    (mal, olga) = (joined("mal"), officer_with(20_000))
    for _ in 0..8 {
      number = mal.send(Server.offers.make(details()))
      for _ in 0..10 { _ = mal.post_call(Server.history.write(number, "Hello?")) }
      _ = mal.post_call(Server.answers.withdraw(seen(mal, number), "Goodbye."))
    }

    expect olga.send(Server.board.overview())?.unread.size == 50
  })
}

test "an owner with 50 unread notes is told to wait, however they write, and can still say no" {
  play(() => {
    (ann, bo, olga) = (joined("ann"), joined("bo"), officer_with(20_000))
    for _ in 0..5 {
      number = ann.send(Server.offers.make(details()))
      for _ in 0..10 { ann.send(Server.history.write(number, "Hello?")) }
    }

    number = checked_offer(ann, olga, 9_000)
    olga.send(Server.decisions.counter(seen(olga, number), 9))
    version = seen(ann, number)
    for call in [
      Server.history.write(number, "Hello?"),
      Server.answers.decline(version, "No."),
      Server.answers.withdraw(version, "No."),
    ] {
      expect ann.send(call) fails e and e.message.contains("50 of your messages still to read")
    }

    ann.send(each(Server.answers.decline(version), Server.answers.withdraw(version)))
    bo.send(Server.history.write(bo.send(Server.offers.make(details())), "Hello?"))
    olga.send(Server.history.mark_read(1, 1))
    ann.send(Server.history.write(number, "Hello?"))
  })
}
