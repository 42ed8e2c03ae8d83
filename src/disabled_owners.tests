import test_tabs { BrowserTab, css }
import server/scenarios { TestClient, wait }
import ../share/terms { Terms }
import ./account { signed_in }
import ./main { play }
import ./people { id_of }
import ./samples {
  checked_offer, days_later, estimated_at, officer, place, stays_of, two_agreements,
}

with scenarios, test_tabs

fn set_disabled(staff: TestClient, name: Str, is_disabled: Bool) {
  staff.send(Server.people.set_disabled(id_of(staff, name), is_disabled))
}

// It's April 10. Ann's Sea View, which is offer 3, ranks above Bo's Old Mill, and Olga has disabled
// her. Returns another officer.
fn with_ann_disabled() -> TestClient {
  _ = two_agreements()
  (ann, olga) = days_later(40)
  _ = checked_offer(ann, olga, 6_000, terms: Terms { ..estimated_at(6_000), property: "Sea View" })
  old_mill = Terms { ..estimated_at(9_000), property: "Old Mill" }
  _ = checked_offer(signed_in("bo"), olga, 9_000, terms: old_mill, address: "2 Mill Lane")
  set_disabled(olga, "ann", true)
  officer("omar")
}

fn notices(tab: BrowserTab, place: Str) -> List<Text> { tab.texts(css("{place} .disabled-owner")) }

test "the ranking, the offer's page, Accept and Counter say that its owner is disabled" {
  play(() => {
    omar = with_ann_disabled()
    notice = "The owner of Sea View is disabled, so they get no mail and can't sign in."
    page = omar.open_tab("/offers/3")
    expect notices(page, "main") == [notice]
    page.close()

    board = omar.open_tab("/")
    expect board.texts(css(".ranking td a")) == ["Sea View", "Old Mill"]
    expect board.texts(css(".mark .badge")) == ["Fits", "Fits"]
    expect notices(board, "tbody tr:first-child") == ["Owner disabled"]
    expect notices(board, "tbody tr:last-child").is_empty()
    (action, confirm, toast) = each(
      ("Accept", "Accept for $6,000", "Sea View is accepted."),
      ("Counter", "Send the counter", "The counter is saved."),
    )

    board.click("{action} Sea View")
    expect notices(board, "dialog") == [notice]
    board.click(confirm)
    expect board.is_visible(toast)
  })
}

test "finding room and placing say that an owner is disabled, and no dialog says she's mailed" {
  play(() => {
    omar = with_ann_disabled()
    notice = "The owner of Palm Court is disabled, so they get no mail and can't sign in."
    tab = omar.open_tab("/households/1")
    expect tab.texts(css(".rooms td a")) == ["Hill House", "Palm Court"]
    expect notices(tab, ".rooms tbody tr:first-child").is_empty()
    expect notices(tab, ".rooms tbody tr:last-child") == ["Owner disabled"]

    for (opening, closing) in [
      ("Choose Palm Court", "Save the stay"),
      ("Change the stay from Apr 10, 2027", "Not now"),
      ("Remove the stay from Apr 10, 2027", "Not now"),
      ("Change the size", "Not now"),
    ] {
      tab.click(opening)
      expect notices(tab, "dialog") == [notice] and not tab.has_text(css("dialog"), "mailed")
      tab.click(closing)
    }

    expect stays_of(omar, :joseph) == ["Palm Court 2027-04-10 2027-08-31"]
  })
}

test "a change of size at two properties says which owner isn't mailed" {
  play(() => {
    omar = with_ann_disabled()
    place(omar, :joseph, :palm, "04-01", "04-30")
    place(omar, :joseph, :hill, "05-01", "05-31")
    place(omar, :joseph, :palm, "06-01", "06-30")
    tab = omar.open_tab("/households/1")
    tab.click("Change the size")
    expect tab.texts(css("dialog p")) == [
      "It now has 5 people. Its stays take the new size from the first night on, and those of their owners who can sign in are mailed.",
      "The owner of Palm Court is disabled, so they get no mail and can't sign in.",
    ]
  })
}

test "another owner is told nothing" {
  play(() => {
    _ = with_ann_disabled()
    bo = signed_in("bo")
    expect bo.send(Server.people.offers_of_disabled()) fails e and e.kind is :forbidden
    expect not bo.open_tab(each("/", "/offers/3", "/offers/4")).has_text(css("body"), "disabled")
  })
}

test "an open dialog follows a colleague who enables or disables its owner" {
  play(() => {
    (tab, olga) = (with_ann_disabled().open_tab("/households/1"), signed_in("olga"))
    tab.click("Choose Palm Court")
    for is_disabled in [false, true] {
      set_disabled(olga, "ann", is_disabled)
      wait(5s)
      expect tab.has_text(css("body"), "disabled") == is_disabled
      expect tab.has_text(css("dialog"), "The owner is mailed.") == not is_disabled
    }
  })
}

// Presses each button in that part of the screen, all of which are about one owner's property.
fn try_dialogs(tab: BrowserTab, buttons: Str, is_disabled: Bool) {
  for label in tab.texts(css(buttons)) {
    if label == "Send" { continue }
    tab.click(css(buttons, text: label))
    [text] = tab.texts(css("dialog")) else panic("each opens a dialog")
    (says_disabled, says_mailed) = (text.contains("disabled"), text.contains("mailed"))
    expect not if is_disabled { says_mailed } else { says_disabled }
    if label is "Accept" | "Counter" | "Choose" { expect says_disabled == is_disabled }
    if label is "Choose" | "Change" | "Remove" | "Change the size" {
      expect says_mailed == not is_disabled
    }

    tab.click("Not now")
  }
}

// This finds the dialogs by itself, so it covers one that's added later.
test "whoever is disabled, the screens say so of just them, and no dialog says they're mailed" {
  set_time_limit(3m)
  play(() => {
    omar = with_ann_disabled()
    place(omar, :joseph, :palm, "05-01", "05-31")
    place(omar, :baptiste, :hill, "05-01", "05-31")
    (ann, bo) = (each(false, true), each(false, true))
    set_disabled(omar, "ann", ann)
    set_disabled(omar, "bo", bo)

    screens = [
      ("/offers/1", ann), ("/offers/2", bo), ("/offers/3", ann), ("/offers/4", bo),
      ("/households/1", ann), ("/households/2", bo),
    ]
    for (address, is_disabled) in screens {
      tab = omar.open_tab(address)
      if address.starts_with("/offers") {
        expect tab.has_text(css("main"), "disabled") == is_disabled
      }

      try_dialogs(tab, "main button:not(th button, .rooms button)", is_disabled)
      tab.close()
    }

    for (address, table) in [("/", ".ranking"), ("/households/3", ".rooms")] {
      tab = omar.open_tab(address)
      for position in 1..=2 {
        row = "{table} tbody tr:nth-child({position})"
        is_disabled = if tab.texts(css("{row} a"))[0] is "Palm Court" | "Sea View" {
          ann
        } else {
          bo
        }

        expect tab.has_text(css(row), "disabled") == is_disabled
        try_dialogs(tab, "{row} button", is_disabled)
      }

      tab.close()
    }
  })
}
