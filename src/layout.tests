import time

fn day(text: Str) -> Date { Date.read(text) else panic("that's a date") }

test "a period can be published from noon UTC on the next day, and not a second sooner" {
  february = Period { from: day("2027-02-01"), to: day("2027-02-28") }
  noon = time.parse("2027-03-01T12:00:00Z") else panic("that's a time")
  expect february.has_ended_everywhere(noon) and not february.has_ended_everywhere(noon - 1s)
}
