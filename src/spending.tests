import calls { Edit }
import tasks
import server/scenarios { kill, start, wait }
import ./account { joined }
import ./main { play }
import ./samples { accept_new_offer, checked_offer, officer, officer_with, race, seen }
import ./decisions
import ./budget
import ./answers
import ./offer_page
import ./shelter

with scenarios

test "the last cent can be spent, and no more" {
  play(() => {
    (ann, olga) = (joined("ann"), officer_with(10_000))
    (too_dear, exact) = (checked_offer(ann, olga, 10_000.01), checked_offer(ann, olga, 10_000))
    expect olga.send(Server.decisions.accept(seen(ann, too_dear))) fails e
      and e.message == "This repair costs $10,000.01, but only $10,000 of the budget remains."
    olga.send(Server.decisions.accept(seen(ann, exact)))
    expect olga.send(Server.budget.current()) == Fund { budget: 10_000, accepted: 10_000 }
  })
}

test "a counter holds its money through a restart, so the owner's yes can't be refused" {
  play(() => {
    (ann, olga) = (joined("ann"), officer_with(10_000))
    (first, second) = (checked_offer(ann, olga, 6_000), checked_offer(ann, olga, 6_000))
    olga.send(Server.decisions.counter(seen(ann, first), 9))
    kill()
    start([])
    expect olga.send(Server.decisions.accept(seen(ann, second))) fails _
    expect olga.send(Server.decisions.counter(seen(ann, second), 9)) fails _
    expect olga.send(Server.budget.set(Edit.of(10_000, 5_999))) fails e
      and e.message.contains("can't be less than the $6,000")
    ann.send(Server.answers.agree(seen(ann, first)))
    expect olga.send(Server.budget.current()) == Fund { budget: 10_000, accepted: 6_000 }
  })
}

test "a counter that's declined frees its money" {
  play(() => {
    (ann, olga) = (joined("ann"), officer_with(10_000))
    number = checked_offer(ann, olga, 6_000)
    olga.send(Server.decisions.counter(seen(ann, number), 9))
    ann.send(Server.answers.decline(seen(ann, number)))
    expect olga.send(Server.budget.current()) == Fund { budget: 10_000 }
  })
}

test "what was paid on a canceled repair is gone for good, from the budget and from the marks" {
  play(() => {
    (ann, olga) = (joined("ann"), officer_with(30_000))
    accept_new_offer(ann, olga, 12_000)
    olga.send(Server.decisions.cancel(seen(olga, 1), 5_000, "The builder left."))
    kill()
    start([])
    expect olga.send(Server.budget.set(Edit.of(30_000, 4_999.99))) fails e
      and e.message.contains("can't be less than the $5,000")

    too_dear = checked_offer(ann, olga, 25_000.01)
    expect ann.send(Server.offer_page.standing(too_dear))?.mark == :too_dear
    expect olga.send(Server.decisions.accept(seen(olga, too_dear))) fails e
      and e.message.contains("only $25,000 of the budget remains")

    exact = checked_offer(ann, olga, 25_000)
    expect ann.send(Server.offer_page.standing(exact))?.mark == :fits
    olga.send(Server.decisions.accept(seen(olga, exact)))
    olga.send(Server.decisions.cancel(seen(olga, exact), 25_000, "The house was sold."))
    expect olga.send(Server.budget.current()) == Fund { budget: 30_000, paid: 30_000 }
  })
}

test "four officers accept or counter at once, with money for two, and just two succeed" {
  set_time_limit(2m)
  play(() => {
    ann = joined("ann")
    officers = [officer_with(10_000), officer("omar"), officer("opal"), officer("otis")]
    versions = officers.map(it => seen(ann, checked_offer(ann, it, 4_000)))
    replies = race([
      officers[0].new_call(Server.decisions.accept(versions[0])),
      officers[1].new_call(Server.decisions.counter(versions[1], 9)),
      officers[2].new_call(Server.decisions.accept(versions[2])),
      officers[3].new_call(Server.decisions.counter(versions[3], 9)),
    ])

    expect replies.count(reply => reply.status() == 200) == 2
    expect replies.count(reply => reply.contains("only $2,000 of the budget remains")) == 2
    expect officers[0].send(Server.budget.current()).remaining() == 2_000
  })
}

test "one officer cuts the budget as another accepts, and just one succeeds" {
  play(() => {
    (ann, olga, omar) = (joined("ann"), officer_with(10_000), officer("omar"))
    version = seen(ann, checked_offer(ann, olga, 8_000))
    replies = race([
      olga.new_call(Server.decisions.accept(version)),
      omar.new_call(Server.budget.set(Edit.of(10_000, 5_000))),
    ])

    expect replies.count(reply => reply.status() == 200) == 1
    fund = olga.send(Server.budget.current())
    expect fund == Fund { budget: 5_000 } or fund == Fund { budget: 10_000, accepted: 8_000 }
  })
}

test "two officers accept the same offer at once, and it's paid for once" {
  play(() => {
    (ann, officers) = (joined("ann"), [officer_with(10_000), officer("omar")])
    version = seen(ann, checked_offer(ann, officers[0], 4_000))
    replies = race(officers.map(it => it.new_call(Server.decisions.accept(version))))

    expect replies.count(reply => reply.status() == 200) == 1
    expect officers[0].send(Server.budget.current()).accepted == 4_000
  })
}

test "a server that's killed while two officers accept comes back with the money right" {
  play(() => {
    (ann, olga, omar) = (joined("ann"), officer_with(10_000), officer("omar"))
    versions = [olga, omar].map(it => seen(ann, checked_offer(ann, it, 6_000)))
    delay = Duration.from_ms(each(0, 1, 2, 5, 10, 20, 50, 200))
    _ = tasks.all(
      () => olga.post_call(Server.decisions.accept(versions[0])),
      () => omar.post_call(Server.decisions.accept(versions[1])),
      () => {
        wait(delay)
        kill()
      },
    )
    start([])
    for version in versions { _ = olga.post_call(Server.decisions.accept(version)) }
    expect olga.send(Server.shelter.agreements()).size == 1
    expect olga.send(Server.budget.current()) == Fund { budget: 10_000, accepted: 6_000 }
  })
}
