// A size, a brand or a rack as a client enters it. These rules are stricter than tire.stet's, so a
// tire that an earlier build saved may break them. Each type here has the same two methods:
// `to_save` gives the value under today's rules, and `repeats` says whether the client has only
// sent back a saved one.
import error
import unicode
import ./tire { Label, TireSize }

// ## Sizes

pub type EnteredSize { sent: TireSize }

pub EnteredSize is Shown {
  fn text(self) -> Text { @sent.spelling }
}

const size_advice: Literal =
  "must be a tire size such as 225/45R17, ending with its rim. The load index goes in its own field"

pub EnteredSize is FromText {
  misfit = size_advice

  // The rim is left to `to_save`, since a correction may repeat a saved size that has none.
  fn read(text: Str) -> EnteredSize? { EnteredSize { sent: try TireSize.read(text) } }
}

// Fails with 400 unless it ends with its rim. A size such as 225/45R17 94W would otherwise be saved
// as one that no other tire has.
pub fn EnteredSize.to_save(self) -> TireSize {
  if not ends_with_rim(@sent) {
    fail error.with_field(error.bad_request("{size_advice}"), "size")
  }

  @sent
}

pub fn EnteredSize.repeats(self, saved: TireSize) -> Bool { @sent == saved }

pub fn could_be_new_size(text: Str) -> Bool {
  TireSize.read(text) is some(size) and ends_with_rim(size)
}

// A rim is like R17, -16, R22.5 or R14C. What's before it has a digit, and no hyphen.
fn ends_with_rim(size: TireSize) -> Bool {
  rest = size.spelling.strip_suffix("C") else size.spelling.trim_suffix("LT")
  at = rest.bytes.find_last_where(byte => byte is 'R' | 'D' | 'B' | '-') else return false
  before = rest.bytes[..at]
  (whole, tenths) = rest.bytes[at + 1..].cut('.')
  are_digits(whole, most: 3)
    and are_digits(tenths else "0", most: 1)
    and before.any(byte => byte.is_digit())
    and not before.has('-')
}

fn are_digits(text: [u8], most: Int) -> Bool {
  1 <= text.size <= most and text.all(byte => byte.is_digit())
}

// ## Brands and racks

pub type EnteredLabel { sent: Text, tidy: Label }

pub EnteredLabel is Shown {
  fn text(self) -> Text { @sent }
}

pub EnteredLabel is FromText {
  misfit = "must have 1 to 100 characters"

  fn read(text: Str) -> EnteredLabel? {
    // These go first, since one may be between two spaces, or between a letter and its accent.
    visible = unicode.split_where(text, unicode.is_default_ignorable).join("")
    tidy = try Label.of(unicode.nfc(unicode.words(visible).join(" ")))
    EnteredLabel { sent: text, tidy }
  }
}

// It's saved in one form, so that those which look alike match.
pub fn EnteredLabel.to_save(self) -> Label { @tidy }

// Spaces at its ends don't count, since the database allows none in a saved brand or rack.
pub fn EnteredLabel.repeats(self, saved: Label) -> Bool { unicode.trim(@sent) == saved }
