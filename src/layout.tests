import time
import ./samples { days, period_of }

test "a period can be published from noon UTC on the next day, and not a second sooner" {
  february = period_of("2027-02-01", "2027-02-28")
  noon = time.parse("2027-03-01T12:00:00Z") else panic("that's a time")
  expect february.has_ended_everywhere(noon) and not february.has_ended_everywhere(noon - 1s)
}

test "a chain of periods goes through shared days, in any order, and not to the next day" {
  expect days(5, 6).chained([days(9, 11), days(12, 13), days(6, 9), days(3, 5), days(0, 2)])
    == days(3, 11)
}
