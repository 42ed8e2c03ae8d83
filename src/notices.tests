import server/scenarios { checkpoint, last_as_reply, wait }
import ./account { joined }
import ./main { play }
import ./samples { checked_offer, officer_with, seen, set_opening }
import ./decisions
import ./answers
import ./history
import ./people { invited }
import ./people

with scenarios

test "an owner is mailed a link when the office acts, and not when they do or it's refused" {
  play(() => {
    (ann, olga) = (joined("ann"), officer_with(30_000))
    number = checked_offer(ann, olga, 9_000)
    wait(1m)
    since = checkpoint()
    expect olga.send(Server.decisions.counter(seen(olga, number), 2)) fails _
    olga.send(Server.decisions.counter(seen(olga, number), 9))
    ann.send(Server.answers.agree(seen(ann, number)))
    wait(1m)
    mails = since.outgoing_calls("MAIL ann@example.com")
    expect mails.size == 1
    expect last_as_reply(mails).contains("offer 1: the office asks for more months")
    expect last_as_reply(mails).contains("https://app.example/offers/1")
  })
}

test "each thing that the office does is mailed, and no mail has a figure or a note" {
  play(() => {
    (ann, olga, since) = (joined("ann"), officer_with(30_000), checkpoint())
    (first, second) = (checked_offer(ann, olga, 9_876), checked_offer(ann, olga, 9_876))
    olga.send(Server.decisions.counter(seen(olga, first), 9, "Private."))
    olga.send(Server.decisions.take_back(seen(olga, first)))
    olga.send(Server.decisions.accept(seen(olga, first)))
    set_opening(olga, none, number: first)
    olga.send(Server.decisions.cancel(seen(olga, first), 0, "Private."))
    olga.send(Server.history.write(second, "Private."))
    olga.send(Server.decisions.turn_down(seen(olga, second), "Private."))
    wait(1m)
    mails = since.outgoing_calls("MAIL ann@example.com")
    bodies = List.filled_by(mails.size, i => copy last_as_reply(mails[..i + 1]).body)
    expect bodies.map(body => Text(body.lines()[0])).sorted() == [
      "There's news of offer 1: the agreement has been canceled.",
      "There's news of offer 1: the office asks for more months.",
      "There's news of offer 1: the office has taken back its counter.",
      "There's news of offer 1: the opening day has changed.",
      "There's news of offer 1: your estimate has been checked.",
      "There's news of offer 1: your offer is accepted.",
      "There's news of offer 2: the office has written to you.",
      "There's news of offer 2: your estimate has been checked.",
      "There's news of offer 2: your offer has been turned down.",
    ]
    expect not bodies.any(body => body.contains("876") or body.contains("Private"))
  })
}

test "a disabled owner's offer stays for an officer to turn down, and they aren't mailed" {
  play(() => {
    ((ann, ann_id), olga) = (invited("ann"), officer_with(30_000))
    version = seen(olga, checked_offer(ann, olga, 9_000))
    wait(1m)
    since = checkpoint()
    olga.send(Server.people.set_disabled(ann_id, true))
    expect ann.send(Server.answers.withdraw(version)) fails e and e.kind is :signed_out
    olga.send(Server.decisions.turn_down(version, "The owner has left."))
    wait(1m)
    expect since.outgoing_calls("MAIL ann@example.com").is_empty()
  })
}
