// All that has happened to a household.
import icons { Icon }
import locale
import ../../share/profile { Profile }
import ../../src/household_history { HouseholdEntry }
import ./wording

pub view HouseholdHistoryCard(history: List<HouseholdEntry>) {
  <div class="card stack">
    <h2><Icon name={icons.history}/>"History"</h2>
    <ol class="timeline">
      for i, entry in history key i {
        <li>
          <p><strong>{entry.author}</strong>" {describe(entry)}"</p>
          <small class="muted">{locale.date_time(entry.at)}</small>
          if entry.what is :recorded(profile) | :corrected(profile)
              and not profile.note.is_blank() {
            <blockquote class="written">{profile.note}</blockquote>
          }
        </li>
      }
    </ol>
  </div>
}

fn describe(entry: HouseholdEntry) -> Text {
  done: List<Text> = match entry.what {
    :recorded(profile) => ["recorded {summary(profile)}"]
    :corrected(profile) => ["corrected the details to {summary(profile)}"]
    :closed(night) => ["closed the household, with a last night of {locale.date(night)}"]
    :reopened => ["reopened the household"]
    :resized(was, now, first) if was == now => [
      "applied the present size of {wording.people(now)} as of {locale.date(first)}",
    ]
    :resized(was, now, first) => [
      "changed the size from {wording.people(was)} to {wording.people(now)} as of {locale.date(first)}",
    ]
    :moved => []
  }

  moves = entry.moves.map(move => wording.stay_change(move.what, "at {move.property}"))
  "{(done + moves).join(", and ")}."
}

fn summary(profile: Profile) -> Text {
  "{profile.name}, {wording.people(profile.size)}, {profile.phone else "no phone"}"
}
