import time

fn day(text: Str) -> Date { Date.read(text) else panic("that's a date") }

test "a period can be published from noon UTC on the next day, and not a second sooner" {
  february = Period { from: day("2027-02-01"), to: day("2027-02-28") }
  noon = time.parse("2027-03-01T12:00:00Z") else panic("that's a time")
  expect february.has_ended_everywhere(noon) and not february.has_ended_everywhere(noon - 1s)
}

fn days(from: Int, to: Int) -> Period {
  day = List.filled_by(
    20,
    at => Date.read("2026-01-{(at + 1).zero_pad(2)}") else panic("it's a date"),
  )
  Period { from: day[from], to: day[to] }
}

test "a chain of periods goes through shared days, in any order, and not to the next day" {
  expect days(5, 6).chained([days(9, 11), days(12, 13), days(6, 9), days(3, 5), days(0, 2)])
    == days(3, 11)
}
