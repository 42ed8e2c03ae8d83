import server/scenarios
import ./account { joined }
import ./household_page
import ./main { play }
import ./samples { joseph, officer }

with scenarios

test "a household is recorded and corrected, and its history says by whom" {
  play(() => {
    (olga, omar) = (officer("olga"), officer("omar"))
    expect olga.send(Server.households.record(joseph)) == 1
    expect olga.send(Server.households.record(joseph)) == 2
    fixed = Profile { name: "Josephs", size: 6, phone: none }
    _ = omar.send(Server.households.correct(1, Edit.of(joseph, fixed)))
    _ = omar.send(Server.households.correct(1, Edit.of(fixed, fixed)))

    page = olga.send(Server.household_page.get(1))
    expect page.profile == fixed
    expect page.history.map(it => (copy it.author, copy it.what))
      == [("olga", :recorded(joseph)), ("omar", :corrected(fixed))]
    expect olga.send(Server.household_page.get(2)).profile == joseph
    expect olga.send(Server.household_page.get(3)) fails e and e.kind is :not_found
  })
}

test "a correction from a screen that's out of date is refused" {
  play(() => {
    olga = officer("olga")
    _ = olga.send(Server.households.record(joseph))
    _ = olga.send(Server.households.correct(1, Edit.of(joseph, Profile { ..joseph, size: 4 })))
    late = Edit.of(joseph, Profile { ..joseph, size: 6 })
    expect olga.send(Server.households.correct(1, late)) fails e and e.code == "changed_elsewhere"
    expect olga.send(Server.household_page.get(1)).profile.size == 4
  })
}

test "an owner can't record, correct or open a household" {
  play(() => {
    (ann, olga) = (joined("ann"), officer("olga"))
    _ = olga.send(Server.households.record(joseph))
    expect ann.send(Server.households.record(joseph)) fails e and e.kind is :forbidden
    expect ann.send(Server.households.correct(1, Edit.of(joseph, joseph))) fails e
      and e.kind is :forbidden
    expect ann.send(Server.household_page.get(each(1, 2))) fails e and e.kind is :forbidden
  })
}
