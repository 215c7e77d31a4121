// A tire, and the values that describe one. These types take whatever any build has saved.
// entered.stet has the stricter rules for what a client may enter today.
import json { Json }
import sql { Row }
import time
import server/row_ids { Id }
import ./access { Tires }

pub data Tire is Json, Row {
  id: Id<Tires>,
  size: TireSize,
  brand: Label,
  tread_mm: Tread,
  load_index: LoadIndex,
  date_code: DateCode,
  rack: Label,
  for_partners: Bool,
  held: Bool,
}

pub type Label = Text
  where not it.is_blank() and it.char_count() <= 100, "must have 1 to 100 characters"

pub type Millimetres = Decimal(1)

// This leaves room for an earthmover's tires.
pub type Tread = Millimetres where 0 <= it <= 200

// The standard table of load indexes ends at 279.
pub type LoadIndex = Int where 0 <= it <= 279

// A size as the sidewall gives it, such as 225/45R17 or 31X10.50R15. It's kept in one spelling, so
// that "225/45 r17" pairs with "225/45R17".
pub type TireSize { pub readonly spelling: Text }

pub TireSize is Equal

pub TireSize is Shown {
  fn text(self) -> Text { @spelling }
}

pub TireSize is FromText {
  misfit = "must be up to 32 letters, digits, slashes, points and hyphens, and have a digit"

  fn read(text: Str) -> TireSize? {
    spelling = standard_spelling(text)
    is_size = spelling.size <= 32
      and spelling.bytes.any(byte => byte.is_digit())
      and spelling.bytes.all(byte => byte is '0'..='9' | 'A'..='Z' | '/' | '.' | '-')
    if is_size { TireSize { spelling } } else { none }
  }
}

pub fn standard_spelling(size: Str) -> Text { size.replace(" ", "").upper_ascii() }

pub type Week = Int where 1 <= it <= 53
pub type Year = Int where 2000 <= it <= 2099

// When a tire was made. It's written as on the sidewall, where 2324 is week 23 of 2024.
pub data DateCode { year: Year, week: Week }

pub DateCode is Shown {
  fn text(self) -> Text { "{@week.zero_pad(2)}{(@year - 2000).zero_pad(2)}" }
}

pub DateCode is FromText {
  misfit = "must be a week and a year in four digits, such as \"2324\""

  fn read(text: Str) -> DateCode? {
    claim (result is not none)
      == (text.size == 4
        and (every byte in text.bytes { '0' <= byte <= '9' })
        and 1 <= two_digits(text, 0) <= 53)
    claim if result is some(code) {
      code.week == two_digits(text, 0) and code.year == 2000 + two_digits(text, 2)
    }

    if text.size != 4 { return none }
    digits = try Int.of(try text.to_u64())
    DateCode { year: 2000 + digits % 100, week: try Week.of(digits / 100) }
  }
}

spec fn two_digits(text: [u8], at: Int) -> Int { (text[at] - '0') * 10 + (text[at + 1] - '0') }

// So a tire's date is the same in the database and in a reply as when it was entered.
pub proof fn date_code_reads_back(code: DateCode) { claim DateCode.read(code.text()) == code }

// Makers number their weeks in different ways, so a week may begin up to six days earlier than
// counting from January 1 would have it.
pub fn DateCode.is_after(self, today: time.Date) -> Bool {
  new_year = time.Date { year: @year, month: 1, day: 1 }
  earliest_day = new_year.day_number() + (@week - 1) * 7 - 6
  earliest_day > today.day_number()
}
