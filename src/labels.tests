// A brand or a rack is saved in one form when it's entered. One that was saved earlier may differ.
import error
import json
import sql
import server/db
import server/scenarios { Reply, TestClient }
import ./shop {
  NewTire, axle_ids, execute_directly, found_ids, logged_in, post_tire, propose, search, stock_tire,
  with_server,
}
import ./tire { Tire }

with scenarios

// Sends the text as a brand and as a rack, of a new tire and in a correction. Each gets 400 if
// `saved` is empty or too long.
fn expect_saved_as(staff: TestClient, sent: Str, saved: Str) {
  for (field, new) in [("brand", NewTire { brand: sent }), ("rack", NewTire { rack: sent })] {
    correction = json.object().put(field, sent).finish()
    for reply in [post_tire(staff, new), staff.patch("/tires/{stock_tire(staff)}", correction)] {
      if 1 <= saved.char_count() <= 100 {
        expect reply.text_at(field) == saved and is_found_by(staff, field, reply)
        expect staff.get("/tires/{reply.int_at("id")}").body == reply.body
      } else {
        expect reply.status() == 400
      }
    }
  }
}

// Whether a search for this field of the tire in a reply finds that tire, just as it was shown.
fn is_found_by(staff: TestClient, field: Str, shown: Reply) -> Bool {
  found = search(staff, "id = {shown.int_at("id")} and {field} = \"{shown.text_at(field)}\"")
  found.json_at("items") == "[{shown.body}]"
}

// Every character that Unicode counts as a space, such as a tab or a no-break space.
fn all_spaces() -> List<Text> {
  var spaces = List<Text>()
  for code in 0..=0x10FFFF {
    if Char.of(u32(code)) is some(char) and char.is_space() { spaces.push("{char}") }
  }

  spaces
}

// ## New or corrected

test "a stray space doesn't hide a new tire, or a corrected one" {
  with_server(() => {
    dealer = logged_in("dealer")
    _ = stock_tire(dealer)
    added = post_tire(dealer, NewTire { brand: " BF Goodrich ", rack: "C 2 " })
    expect added.text_at("brand") == "BF Goodrich" and added.text_at("rack") == "C 2"
    expect found_ids(search(dealer, `brand = "bf goodrich" and rack = "C 2"`)) == [2]
    expect post_tire(dealer, NewTire { brand: "   " }).status() == 400

    _ = dealer.patch("/tires/1", `{"brand":" BF Goodrich ","rack":"C 2 "}`)
    expect found_ids(search(dealer, `brand = "bf goodrich" and rack = "C 2"`)) == [1, 2]
  })
}

test "brands that look just alike are one brand" {
  with_server(() => {
    dealer = logged_in("dealer")
    twins: List<(Text, Text)> = [
      ("Nokian", "Nokian\u{200b}"),
      ("BF Goodrich", "BF\u{a0} Goodrich"),
      ("Kl\u{e9}ber", "Kle\u{301}ber"),
    ]

    for (plain, pasted) in twins {
      for brand in [plain, pasted] {
        expect post_tire(dealer, NewTire { brand }).text_at("brand") == plain
      }
    }

    expect axle_ids(propose(dealer, "axles", same: "brand")) == [(1, 2), (3, 4), (5, 6)]
    expect found_ids(search(dealer, `brand = "Nokian"`)) == [1, 2]
  })
}

test "an invisible character is dropped from a correction, and doesn't count" {
  with_server(() => {
    dealer = logged_in("dealer")
    id = stock_tire(dealer)
    _ = dealer.patch("/tires/{id}", `{"rack":"\ufeff Bay \u200b 4"}`)
    expect dealer.get("/tires/{id}").text_at("rack") == "Bay 4"
    expect post_tire(dealer, NewTire { brand: "\u{200b}" }).status() == 400
    expect post_tire(dealer, NewTire { brand: "a".repeat(100) + "\u{200b}" }).status() == 201
  })
}

test "any space is dropped from the ends of a brand or a rack, new or corrected" {
  set_time_limit(5m)
  with_server(() => {
    dealer = logged_in("dealer")
    for space in all_spaces() {
      for label in ["v v", "Š".repeat(100)] {
        for sent in ["{space}{label}", "{label}{space}", " {space}{label}{space} "] {
          expect_saved_as(dealer, sent, label)
        }
      }

      expect_saved_as(dealer, space, "")
    }

    expect_saved_as(dealer, " {"a".repeat(101)} ", "a".repeat(101))
  })
}

// Default_Ignorable_Code_Point, from Unicode's DerivedCoreProperties.txt.
const invisible_ranges: List<(Int, Int)> = [
  (0xAD, 0xAD),
  (0x34F, 0x34F),
  (0x61C, 0x61C),
  (0x115F, 0x1160),
  (0x17B4, 0x17B5),
  (0x180B, 0x180F),
  (0x200B, 0x200F),
  (0x202A, 0x202E),
  (0x2060, 0x206F),
  (0x3164, 0x3164),
  (0xFE00, 0xFE0F),
  (0xFEFF, 0xFEFF),
  (0xFFA0, 0xFFA0),
  (0xFFF0, 0xFFF8),
  (0x1BCA0, 0x1BCA3),
  (0x1D173, 0x1D17A),
  (0xE0000, 0xE0FFF),
]

test "every invisible character is dropped, and every kind of space becomes a plain one" {
  with_server(() => {
    dealer = logged_in("dealer")
    for (first, last) in invisible_ranges {
      var run = ""
      for code in first..=last {
        run.push_char(Char.of(u32(code)) else panic("not a character"))
      }

      expect_saved_as(dealer, "{run} No{run}kian {run} X", "Nokian X")
      expect_saved_as(dealer, run, "")
    }

    for space in all_spaces() { expect_saved_as(dealer, "a{space}b{space}{space}c", "a b c") }
  })
}

// Each is a way to send part of a word, and how it's saved. The last four mustn't change.
const spellings: [(Str, Str); 12] = [
  ("e\u{301}", "\u{e9}"),
  ("e\u{200b}\u{301}", "\u{e9}"),
  ("E\u{34f}\u{301}", "\u{c9}"),
  ("s\u{323}\u{307}", "\u{1e69}"),
  ("s\u{307}\u{323}", "\u{1e69}"),
  ("\u{212b}", "\u{c5}"),
  ("\u{1112}\u{1161}\u{11ab}", "\u{d55c}"),
  ("\u{958}", "\u{915}\u{93c}"),
  ("\u{e9}", "\u{e9}"),
  ("N", "N"),
  ("\u{fb01}", "\u{fb01}"),
  ("\u{b2}", "\u{b2}"),
]

const some_spaces: [Str; 4] = [" ", "\t", "\u{a0}", "\u{2000}"]
const some_invisibles: [Str; 4] = ["\u{200b}", "\u{ad}", "\u{feff}", "\u{e0001}"]

type Spelling = Int where 0 <= it < 12
type OfFour = Int where 0 <= it < 4
type Piece = letter(Spelling) | space(OfFour) | invisible(OfFour)

// Returns the pieces as they're sent, and as they should be saved.
fn label_of(pieces: [Piece]) -> (Text, Text) {
  var sent = "", saved = "", is_after_space = false
  for piece in pieces {
    match piece {
      :letter(i) => {
        if is_after_space and not saved.is_empty() { saved += " " }
        sent += spellings[i].0
        saved += spellings[i].1
        is_after_space = false
      }
      :space(i) => {
        sent += some_spaces[i]
        is_after_space = true
      }
      :invisible(i) => sent += some_invisibles[i]
    }
  }

  (sent, saved)
}

test "a brand or a rack is saved in one form, however it's sent" (labels: [[Piece; 10]; 5]) {
  set_time_limit(2m)
  with_server(() => {
    dealer = logged_in("dealer")
    for pieces in labels {
      (sent, saved) = label_of(pieces)
      expect_saved_as(dealer, sent, saved)
    }
  })
}

test "a brand's or a rack's characters are counted as they're saved" {
  with_server(() => {
    dealer = logged_in("dealer")
    for (sent, saved) in spellings {
      for count in [50, 51, 100, 101] {
        expect_saved_as(dealer, sent.repeat(count), saved.repeat(count))
      }
    }

    expect_saved_as(dealer, "a{" ".repeat(60_000)}b", "a b")

    // Putting these in order mustn't use up the request's time.
    accents = "a" + "\u{307}".repeat(16_000) + "\u{323}".repeat(16_000)
    expect post_tire(dealer, NewTire { brand: accents }).status() == 400
  })
}

// ## Saved earlier

// Tire n has character n at the ends and in the middle. None after U+3000 is a space.
const stock_of_each_character: Sql = """
  insert into tire (size, brand, tread_mm, load_index, date_code, rack, for_partners)
  select '225/45R17', concat(c, 'a', c, 'b', c), 6.5, 94, '2324', concat(c, c, 'A', c, '1', c, c), n % 2 = 0
  from generate_series(1, 12300) n, chr(n) c order by n
  """

test "tires that were saved earlier lose just the spaces at the ends of a brand or a rack" {
  set_time_limit(2m)
  shop.with_old_data([stock_of_each_character], () => {
    dealer = logged_in("dealer")
    var seen = 0, after: Text? = ""
    while after is some(cursor) {
      page = json.decode<db.Page<Tire>>(dealer.get("/tires?after={cursor}").body)
      for one in page.items {
        seen += 1
        char = Char.of(u32(seen)) else panic("that isn't a character")
        end = if char.is_space() { "" } else { "{char}" }
        expect one.id.value == seen and one.for_partners == (seen % 2 == 0)
        expect (one.brand, one.rack) == ("{end}a{char}b{end}", "{end}{end}A{char}1{end}{end}")
      }

      after = page.next
    }

    expect seen == 12_300
  })
}

// So dropping them can't leave a saved brand or rack empty, and its tire unreadable.
test "a brand or a rack could never be just spaces" {
  expect all_spaces().all(space => space.is_blank())
}

test "the database refuses a space at an end, as from an older copy of the server" {
  with_server(() => {
    _ = stock_tire(logged_in("dealer"))
    for (brand, rack) in [(" Nokian", "A1"), ("Nokian", "A1 ")] {
      expect execute_directly("update tire set brand = {brand}, rack = {rack}") fails error.Error {
        cause: :constraint(_),
        ..,
      }
    }
  })
}

// The last two would now be refused, as empty and as too long.
const pasted_labels: List<Text> = [
  "Nokian\u{200b}",
  "BF\u{a0} Goodrich",
  "Kle\u{301}ber",
  "\u{ad}",
  "\u{958}".repeat(100),
]

const pasted_stock: Sql = """
  insert into tire (size, brand, tread_mm, load_index, date_code, rack)
  select '225/45R17', label, 6.5, 94, '2324', label from unnest(array[
    'Nokian' || chr(8203), 'BF' || chr(160) || ' Goodrich', 'Kle' || chr(769) || 'ber', chr(173),
    repeat(chr(2392), 100)]) label
  """

test "a brand or a rack that was saved earlier stays as it is until that field is corrected" {
  shop.with_old_data([pasted_stock], () => {
    dealer = logged_in("dealer")
    for i, label in pasted_labels {
      id = i + 1
      worn = dealer.patch("/tires/{id}", `{"tread_mm":5}`)
      expect worn.status() == 200
      for field in ["brand", "rack"] {
        expect worn.text_at(field) == label and is_found_by(dealer, field, worn)
      }

      expect dealer.patch("/tires/{id}", `{"rack":"B2"}`).text_at("brand") == label
    }

    expect dealer.patch("/tires/1", `{"brand":"Nokian"}`).status() == 200
    expect found_ids(search(dealer, `brand = "Nokian"`)) == [1]
    expect dealer.patch("/tires/2", json.encode(NewTire { brand: pasted_labels[1] })).status()
      == 200
    expect found_ids(search(dealer, `brand = "BF Goodrich"`)) == [2]
  })
}

test "a held tire keeps the brand that was saved earlier, and can still be moved" {
  shop.with_old_data([pasted_stock], () => {
    dealer = logged_in("dealer")
    id = stock_tire(dealer)
    expect shop.hold(dealer, [1, id]).status() == 201
    expect dealer.patch("/tires/1", `{"rack":"B2"}`).text_at("brand") == pasted_labels[0]
    expect dealer.patch("/tires/1", `{"brand":"Nokian"}`).text_at("code") == "tire_held"

    // A client may send back every field, and a brand that would be saved as it is isn't a change.
    sent_back = json.encode(NewTire { brand: pasted_labels[0], rack: "C3" })
    for (held, brand) in [(1, pasted_labels[0]), (id, "Nokian")] {
      moved = dealer.patch("/tires/{held}", sent_back)
      expect moved.text_at("brand") == brand and moved.text_at("rack") == "C3"
    }

    padded = json.encode(NewTire { brand: " {pasted_labels[0]} " })
    expect dealer.patch("/tires/1", padded).text_at("brand") == pasted_labels[0]
  })
}
