import time

test "a size has one spelling" {
  expect TireSize.read(each("225/45R17", "225/45 r17", " 225 / 45 R 17 "))?.spelling == "225/45R17"
  expect TireSize.read("31x10.50R15")?.spelling == "31X10.50R15"
}

test "what can't be a size is refused" {
  expect TireSize.read(each("", " ", "unknown", "225/45R17?", "225/45Ｒ17")) is none
  expect TireSize.read("1".repeat(33)) is none
}

expect DateCode.read("2324") == DateCode { year: 2024, week: 23 }
expect DateCode.read("0100") == DateCode { year: 2000, week: 1 }

test "what can't be a date code is refused" {
  expect DateCode.read(each("", "124", "0024", "5424", "+124", "23 4", "23245", "week")) is none
}

test "a date code reads back" (code: DateCode) { expect DateCode.read("{code}") == code }

test "a year's first week may begin in December" {
  monday = time.Date { year: 2025, month: 12, day: 29 }
  expect not DateCode { year: 2026, week: 1 }.is_after(monday)
}
