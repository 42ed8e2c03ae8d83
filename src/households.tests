import test_tabs { css }
import server/scenarios
import ./account { joined }
import ./household_page
import ./main { play }
import ./samples { close, day, joseph, last_entry, officer, place, told, two_agreements }

with scenarios

test "a household is recorded and corrected, and its history says by whom" {
  play(() => {
    (olga, omar) = (officer("olga"), officer("omar"))
    expect olga.send(Server.households.record(joseph)) == 1
    expect olga.send(Server.households.record(joseph)) == 2
    fixed = Profile { name: "Josephs", size: 6, phone: none }
    _ = omar.send(Server.households.correct(1, Edit.of(joseph, fixed)))
    _ = omar.send(Server.households.correct(1, Edit.of(fixed, fixed)))

    page = olga.send(Server.household_page.get(1))
    expect page.profile == fixed
    expect page.history.map(it => (copy it.author, copy it.what))
      == [("olga", :recorded(joseph)), ("omar", :corrected(fixed))]
    expect olga.send(Server.household_page.get(2)).profile == joseph
    expect olga.send(Server.household_page.get(3)) fails e and e.kind is :not_found
  })
}

test "a correction from a screen that's out of date is refused" {
  play(() => {
    olga = officer("olga")
    _ = olga.send(Server.households.record(joseph))
    _ = olga.send(Server.households.correct(1, Edit.of(joseph, Profile { ..joseph, size: 4 })))
    late = Edit.of(joseph, Profile { ..joseph, size: 6 })
    expect olga.send(Server.households.correct(1, late)) fails e and e.code == "changed_elsewhere"
    expect olga.send(Server.household_page.get(1)).profile.size == 4
  })
}

test "an owner can't record, correct or open a household" {
  play(() => {
    (ann, olga) = (joined("ann"), officer("olga"))
    _ = olga.send(Server.households.record(joseph))
    expect ann.send(Server.households.record(joseph)) fails e and e.kind is :forbidden
    expect ann.send(Server.households.correct(1, Edit.of(joseph, joseph))) fails e
      and e.kind is :forbidden
    expect ann.send(Server.household_page.get(each(1, 2))) fails e and e.kind is :forbidden
  })
}

test "a corrected name mails nobody, and an owner's history has it only from the next entry on"
    with test_tabs {
  play(() => {
    (ann, olga) = two_agreements()
    place(olga, :joseph, :palm, "03-01", "04-30")
    renaming = Server.households.correct(1, Edit.of(joseph, Profile { ..joseph, name: "Josephs" }))
    expect told(olga, () => { _ = olga.send(renaming) }) == ([1, 0, 0], [0, 0])
    expect ann.open_tab("/offers/1").texts(css(".stays td .written")) == ["Josephs"]
    expect last_entry(ann, "/offers/1").contains("added a stay for Joseph (5 people)")

    expect told(olga, () => close(olga, :joseph, "04-20")) == ([1, 1, 0], [1, 0])
    expect last_entry(ann, "/offers/1").contains("changed the stay for Josephs (5 people)")
  })
}

test "a closed household's size can be corrected until it has a stay" {
  play(() => {
    (_, olga) = two_agreements()
    close(olga, :charles, "06-30")
    four = olga.send(Server.household_page.get(3)).profile
    two = olga.send(Server.households.correct(3, Edit.of(four, Profile { ..four, size: 2 })))
    place(olga, :charles, :palm, "03-01", "06-30")
    page = olga.send(Server.household_page.get(3))
    expect page.profile.size == 2 and page.last_night == day("06-30")
    expect page.stays is [stay] and stay.people == 2

    to_three = Server.households.correct(3, Edit.of(two, Profile { ..two, size: 3 }))
    expect olga.send(to_three) fails e and e.message.contains("its size can't change")
  })
}
