import server/scenarios { checkpoint, last_as_reply, wait }
import ./account { joined }
import ./main { play }
import ./samples { checked_offer, officer_with, seen }
import ./decisions
import ./answers

with scenarios

test "an owner is mailed a link when the office acts, and not when they do or it's refused" {
  play(() => {
    (ann, olga) = (joined("ann"), officer_with(30_000))
    number = checked_offer(ann, olga, 9_000)
    wait(1m)
    since = checkpoint()
    expect olga.send(Server.decisions.counter(seen(olga, number), 2)) fails _
    olga.send(Server.decisions.counter(seen(olga, number), 9))
    ann.send(Server.answers.agree(seen(ann, number)))
    wait(1m)
    mails = since.outgoing_calls("MAIL ann@example.com")
    expect mails.size == 1
    expect last_as_reply(mails).contains("offer 1: the office asks for more months")
    expect last_as_reply(mails).contains("https://app.example/offers/1")
  })
}
