import calls { Edit }
import server/scenarios
import ../share/profile { Profile }
import ./account { signed_in }
import ./decisions
import ./household_page
import ./households
import ./main { play }
import ./people { promote }
import ./samples {
  House, change_stay, checked_offer, day, days_later, joseph, officer, race_statuses, remove_stay,
  seen, seen_household, stays_of, two_agreements,
}

with scenarios

test "a stay needs free beds and agreed nights, and a household with one keeps its size" {
  play(() => {
    (_, olga) = two_agreements()
    samples.place(olga, :joseph, :palm, "03-01", "04-30")
    samples.place(olga, :baptiste, :palm, "03-01", "08-31")
    expect samples.place(olga, :charles, :palm, "04-30", each("05-31", "09-01")) fails e
      and e.message == "April 30, 2027 has 0 free beds at Palm Court, and Charles needs 4."
    expect samples.place(olga, :charles, :palm, "05-01", "09-01") fails e
      and e.message
        == "September 1, 2027 is outside the agreed nights at Palm Court, which are March 1, 2027 to August 31, 2027."
    samples.place(olga, :charles, :palm, "05-01", "08-31")
    expect change_stay(olga, :joseph, "03-01", "05-01") fails e
      and e.message == "May 1, 2027 has 1 free bed at Palm Court, and Joseph needs 5."
    expect stays_of(olga, :joseph) == ["Palm Court 2027-03-01 2027-04-30"]
    expect stays_of(olga, :charles) == ["Palm Court 2027-05-01 2027-08-31"]

    baptiste = olga.send(Server.household_page.get(2)).profile
    smaller = Server.households.correct(2, Edit.of(baptiste, Profile { ..baptiste, size: 2 }))
    expect olga.send(smaller) fails e and e.message.contains("its size can't change")
    remove_stay(olga, :baptiste)
    _ = olga.send(Server.households.correct(2, Edit.of(baptiste, Profile { ..baptiste, size: 2 })))
    _ = olga.send(Server.households.correct(1, Edit.of(joseph, Profile { ..joseph, name: "Jo" })))
  })
}

test "a household is in one place a night, and only at an agreement that's open" {
  play(() => {
    (ann, olga) = two_agreements()
    samples.place(olga, :joseph, :palm, "03-01", "04-30")
    expect samples.place(olga, :joseph, :hill, "04-30", "05-31") fails e
      and e.message == "April 30, 2027 is in another of Joseph's stays."
    samples.place(olga, :joseph, :hill, "05-01", "05-01")
    expect stays_of(olga, :joseph)
      == ["Palm Court 2027-03-01 2027-04-30", "Hill House 2027-05-01 2027-05-01"]

    expect samples.place(olga, :charles, :hill, "03-31", "04-05") fails e
      and e.message.starts_with("March 31, 2027 is outside the agreed nights at Hill House")
    expect samples.place(olga, :charles, :hill, "0000-01-01", "9999-12-31") fails e
      and e.message.starts_with("January 1, 0 is outside")
    expect samples.place(olga, :charles, each(House.palm, House.hill), "06-02", "06-01") fails e
      and e.message == "The last night can't be before the first."

    (undated, undecided) = (checked_offer(ann, olga, 1_000), checked_offer(ann, olga, 1_000))
    olga.send(Server.decisions.accept(seen(olga, undated)))
    for number in [undated, undecided] {
      call = Server.stays.place(seen_household(olga, 3), number, day("06-01"), day("06-02"))
      expect olga.send(call) fails e
        and e.message.contains("isn't an agreement with an opening day")
    }

    expect stays_of(olga, :charles).is_empty()
  })
}

test "two officers fill the same beds at once, and just one stay is saved" {
  play(() => {
    officers = [two_agreements().1, officer("omar")]
    versions = [seen_household(officers[0], 1), seen_household(officers[1], 3)]
    statuses = race_statuses([
      officers[0].new_call(Server.stays.place(versions[0], 1, day("03-01"), day("03-31"))),
      officers[1].new_call(Server.stays.place(versions[1], 1, day("03-01"), day("03-31"))),
    ])

    expect statuses.sorted() == [200, 400]
    expect [stays_of(officers[0], :joseph).size, stays_of(officers[0], :charles).size]
      == statuses.map(status => if status == 200 { 1 } else { 0 })
  })
}

test "two officers place one household at once, and just one stay is saved" {
  play(() => {
    officers = [two_agreements().1, officer("omar")]
    version = seen_household(officers[0], 2)
    statuses = race_statuses([
      officers[0].new_call(Server.stays.place(version, 1, day("04-01"), day("04-30"))),
      officers[1].new_call(Server.stays.place(version, 2, day("04-01"), day("04-30"))),
    ])

    expect statuses.sorted() == [200, 400]
    winner = if statuses[0] == 200 { "Palm Court" } else { "Hill House" }
    expect stays_of(officers[0], :baptiste) == ["{winner} 2027-04-01 2027-04-30"]
  })
}

// The stay ends up just as it was, so only the household's record can tell.
test "no stay is added, changed or removed from a screen that's out of date" {
  play(() => {
    (_, olga) = two_agreements()
    samples.place(olga, :joseph, :palm, "03-01", "04-30")
    (stale, id) =
      (seen_household(olga, 1), copy olga.send(Server.household_page.get(1)).stays[0].id)
    change_stay(olga, :joseph, "03-02", "04-30")
    change_stay(olga, :joseph, "03-01", "04-30")
    for call in [
      Server.stays.place(stale, 2, day("06-01"), day("06-30")),
      Server.stays.change(stale, 1, id, day("03-01"), day("03-31")),
      Server.stays.remove(stale, 1, id),
    ] {
      expect olga.send(call) fails e and e.code == "changed_elsewhere"
    }

    // Nor does a fresh look at another household do.
    expect olga.send(Server.stays.remove(seen_household(olga, 2), 1, id)) fails e
      and e.kind is :not_found
  })
}

test "past nights can be changed until the agreement is final" {
  play(() => {
    samples.place(two_agreements().1, :joseph, :palm, "03-01", "03-29")

    // It's still August 31 in the far west.
    (_, last_day) = days_later(184)
    change_stay(last_day, :joseph, "03-02", "03-30")
    samples.place(last_day, :charles, :palm, "04-01", "04-02")
    remove_stay(last_day, :charles)

    (_, olga) = days_later(1)
    final = "The agreed months at Palm Court are over, so its stays are final."
    expect samples.place(olga, :charles, :palm, "04-01", "04-02") fails e and e.message == final
    expect change_stay(olga, :joseph, "03-02", "03-29") fails e and e.message == final
    expect remove_stay(olga, :joseph) fails e and e.message == final
    expect stays_of(olga, :joseph) == ["Palm Court 2027-03-02 2027-03-30"]
  })
}

test "an owner places nobody, and as an officer she does so only at another's property" {
  play(() => {
    (owner, olga) = two_agreements()
    samples.place(olga, :joseph, :palm, "03-01", "04-30")
    call = Server.stays.place(seen_household(olga, 2), each(1, 2), day("04-01"), day("04-30"))
    expect owner.send(call) fails e and e.kind is :forbidden

    promote("ann")
    ann = signed_in("ann")
    samples.place(ann, :baptiste, :hill, "04-01", "04-30")
    own = "Palm Court is your own, so another officer has to change its stays."
    expect samples.place(ann, :charles, :palm, "06-01", "06-30") fails e and e.message == own
    expect change_stay(ann, :joseph, "03-01", "03-31") fails e and e.message == own
    expect remove_stay(ann, :joseph) fails e and e.message == own
  })
}
