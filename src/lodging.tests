// Days are counted from February 20, so that they cross the end of a month.
type Day = Int where 0 <= it <= 20
data Span { from: Day, to: Day }

fn date(day: Int) -> time.Date {
  time.Date.parse("2027-02-20")?.plus_days(day) else panic("that's a date")
}

fn Span.nights(self) -> Nights {
  Nights { first: date(min(@from, @to)), last: date(max(@from, @to)) }
}

fn stay(span: Span, people: People = 1) -> Stay {
  Stay { household: 1, people, nights: span.nights() }
}

// Tries every night in turn.
fn plain_obstacle(lodging: Lodging, wanted: Nights, guests: [Stay], others: [Stay]) -> Obstacle? {
  for night in wanted.first.through(wanted.last) {
    sleeping = guests.filter(it => it.nights.first <= night and night <= it.nights.last)
    trouble: Trouble = if not lodging.agreed.has(night) {
      :not_agreed
    } else if lodging.asked?.has(night) != true {
      :not_asked_for
    } else if others.any(other => other.nights.has(night)) {
      :other_stay
    } else if sleeping.sum(it => it.people) > lodging.beds {
      :too_few_beds
    } else {
      continue
    }

    return Obstacle { night, trouble }
  }

  none
}

test "the obstacle is the one that trying every night finds" (
  agreed: Span?,
  asked: Span?,
  wanted: Span,
  guests: List<(Span, People)>,
  other: Span?,
) {
  all = Span { from: 0, to: 20 }
  lodging = Lodging {
    beds: 40,
    agreed: (agreed else all).nights(),
    asked: (asked else all).nights(),
  }

  stays = guests.map(((span, people)) => stay(span, people)) + [stay(wanted)]
  others: List<Stay> = if other is some(span) { [stay(span)] } else { [] }
  expect lodging.first_obstacle(wanted.nights(), stays, others)
    == plain_obstacle(lodging, wanted.nights(), stays, others)
}

test "a bed that one household leaves is free for another on the next night" {
  lodging = Lodging {
    beds: 8,
    agreed: Span { from: 0, to: 20 }.nights(),
    asked: Span { from: 0, to: 20 }.nights(),
  }

  (before, after) = (stay(Span { from: 0, to: 8 }, 5), stay(Span { from: 9, to: 20 }, 5))
  across = stay(Span { from: 3, to: 15 }, 3)
  expect lodging.first_obstacle(across.nights, [after, across, before], []) is none
  early = stay(Span { from: 8, to: 20 }, 5)
  expect lodging.first_obstacle(early.nights, [early, before], [])
    == Obstacle { night: date(8), trouble: :too_few_beds }
}

test "no night can be had while the owner is asked to clear the opening day" {
  wanted = stay(Span { from: 3, to: 5 })
  lodging = Lodging { beds: 8, agreed: Span { from: 0, to: 20 }.nights(), asked: none }
  expect lodging.first_obstacle(wanted.nights, [wanted], [])
    == Obstacle { night: date(3), trouble: :not_asked_for }
}
