test "news that was saved with one size gives that size to each of its changes" {
  night = time.Date.parse("2027-04-10") else panic("that's a date")
  nights = Nights { first: night, last: night }
  saved = StayNewsV1 { name: "Joseph", people: 4, changes: [:added(nights), :removed(nights)] }
  expect StayNews.upgrade(saved) == StayNews {
    name: "Joseph",
    changes: [
      SizedChange { people: 4, what: :added(nights) },
      SizedChange { people: 4, what: :removed(nights) },
    ],
  }
}
