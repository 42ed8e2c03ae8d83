// The other repairs that have been promised at an offer's address, so that none is paid for twice
// unawares.
import calls
import unicode
import ./access { Caller }
import ./state { State }

// Addresses are the same if their letters and digits are, ignoring case.
fn comparable(address: Str) -> Text {
  var kept = ""
  for character in unicode.name_key(address).chars {
    if unicode.is_letter(character) or unicode.is_digit(character) { kept.push_char(character) }
  }

  kept
}

// The numbers of the other accepted or countered offers there, whoever owns them. Only an officer
// may ask.
pub fn others(db: State, caller: Caller, number: Int) -> List<Int> {
  promised = caller.as_office().promised(db)
  here = comparable(caller.contact(db, number).address)
  promised.filter(
    other => other != number and comparable(caller.contact(db, other).address) == here
  )
}

// A colleague may have promised one since the officer's dialog was drawn.
pub fn check_named(db: State, caller: Caller, number: Int, named: [Int]) {
  shown = Set.of(named)
  if not others(db, caller, number).all(other => shown.has(other)) {
    fail calls.invalid(
      "Another offer at this address has been accepted or countered. Look at it before you go ahead."
    )
  }
}
