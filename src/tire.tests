import time

test "a size has one spelling" {
  expect TireSize.read(each("225/45R17", "225/45 r17", " 225 / 45 R 17 "))?.spelling == "225/45R17"
  expect TireSize.read("31x10.50R15")?.spelling == "31X10.50R15"
}

test "what can't be a size is refused" {
  expect TireSize.read(each("", " ", "unknown", "225/45R17?", "225/45Ｒ17")) is none
  expect TireSize.read("1".repeat(33)) is none
}

expect DateCode.read("2324") == DateCode { year: 2024, week: 23 }
expect DateCode.read("0100") == DateCode { year: 2000, week: 1 }

test "what can't be a date code is refused" {
  expect DateCode.read(each("", "124", "0024", "5424", "+124", "23 4", "23245", "week")) is none
}

test "a date code reads back" (code: DateCode) { expect DateCode.read("{code}") == code }

test "a year's first week may begin in December" {
  monday = time.Date { year: 2025, month: 12, day: 29 }
  expect not DateCode { year: 2026, week: 1 }.is_after(monday)
}

fn days_after(day: time.Date, days: Int) -> time.Date {
  day.plus_days(days) else panic("these dates are far from the calendar's end")
}

// The day's date code, if week 1 begins on January 1.
fn counted_code(day: time.Date) -> DateCode {
  DateCode { year: day.year, week: (day.day_of_year() + 6) / 7 }
}

// Weeks may also be ISO's, or run from Sunday to Saturday with January 1 in the first.
fn makers_codes(day: time.Date) -> [DateCode; 3] {
  (year, week) = day.iso_week()
  saturday = days_after(day, 6 - day.weekday() % 7)
  [counted_code(day), DateCode { year, week }, counted_code(saturday)]
}

test "on any day, no maker's code for that day is in the future, but one for 13 days on is" {
  first = time.Date { year: 2000, month: 1, day: 3 }
  days = first.through(time.Date { year: 2099, month: 12, day: 18 })
  expect days.first_where(day => makers_codes(day).any(code => code.is_after(day))) is none
  expect days.first_where(day => not counted_code(days_after(day, 13)).is_after(day)) is none
}
