import sql
import tasks
import server/scenarios { Reply, TestClient, kill, start }
import server/test_db
import ./shop {
  NewTire, axle_ids, found_ids, hire, logged_in, mark, post_tire, propose, search, stock_tire,
  with_server,
}

with scenarios

test "a tire is added, corrected and removed" {
  with_server(() => {
    ann = hire(logged_in("dealer"), "ann")
    added = post_tire(ann, NewTire { size: "225/45 r17", date_code: "0324" })
    expect added.status() == 201
    expect added.body
      == `{"id":1,"size":"225/45R17","brand":"Nokian","tread_mm":6.5,`
        + `"load_index":94,"date_code":"0324","rack":"A1","for_partners":false,"held":false}`

    kill()
    start([])
    expect ann.get("/tires/1").body == added.body

    corrected = ann.patch("/tires/1", `{"tread_mm":5.9,"rack":"B2"}`)
    expect corrected.body == added.body.replace("6.5", "5.9").replace("A1", "B2")
    expect ann.patch("/tires/1", "\{}").body == corrected.body

    expect ann.delete("/tires/1").status() == 204
    expect ann.get("/tires/1").status() == 404
    expect ann.patch("/tires/1", `{"rack":"C3"}`).status() == 404
  })
}

test "a tire that can't exist is refused" {
  with_server(() => {
    dealer = logged_in("dealer")
    impossible: List<NewTire> = [
      NewTire { size: "round" },
      NewTire { brand: " " },
      NewTire { brand: "a\0b" },
      NewTire { rack: "A".repeat(101) },
      NewTire { tread_mm: -0.1 },
      NewTire { tread_mm: 6.55 },
      NewTire { tread_mm: 200.1 },
      NewTire { load_index: 280 },
      NewTire { date_code: "5424" },
      NewTire { date_code: "1127" },
      NewTire { date_code: "0342" },
    ]

    for new in impossible { expect post_tire(dealer, new).status() == 400 }

    id = stock_tire(dealer, NewTire { date_code: "1027" })
    for patch in [
      `{"date_code":"0128"}`,
      `{"tread_mm":-1}`,
      `{"brand":null}`,
      `{"id":9}`,
      `{"held":true}`,
    ] {
      expect dealer.patch("/tires/{id}", patch).status() == 400
    }

    expect dealer.get("/tires").int_at("items.size") == 1
  })
}

test "each of a tire's six fields is needed, and none can be set to null" {
  fields = [
    ("size", `"225/45R17"`),
    ("brand", `"Nokian"`),
    ("tread_mm", "6.0"),
    ("load_index", "94"),
    ("date_code", `"2324"`),
    ("rack", `"A1"`),
  ]

  with_server(() => {
    dealer = logged_in("dealer")
    id = stock_tire(dealer, NewTire { tread_mm: 6 })
    before = dealer.get("/tires").body
    for (field, _) in fields {
      expect dealer.patch("/tires/{id}", "\{\"{field}\":null}").status() == 400

      others =
        fields.filter(((name, _)) => name != field).map(((name, value)) => "\"{name}\":{value}")
      refusal = dealer.post("/tires", "\{{others.join(",")}}")
      expect refusal.status() == 400 and refusal.text_at("field") == field
    }

    expect dealer.get("/tires").body == before
  })
}

test "a new tire is refused for a value that can't be read, then for its rim, and then for its date" {
  with_server(() => {
    dealer = logged_in("dealer")
    mistaken = NewTire { size: "225/45", date_code: "0199" }
    expect post_tire(dealer, NewTire { ..mistaken, rack: "" }).text_at("field") == "rack"
    expect post_tire(dealer, mistaken).text_at("field") == "size"
  })
}

test "only the dealer marks a tire for partners" {
  with_server(() => {
    dealer = logged_in("dealer")
    ann = hire(dealer, "ann")
    (id, other) = (stock_tire(ann), stock_tire(ann))
    expect mark(ann, id).status() == 403
    expect ann.patch("/tires/{id}", `{"for_partners":true}`).status() == 400
    marked_body = json.encode(NewTire {}).replace("\{", `{"for_partners":true,`)
    expect ann.post("/tires", marked_body).status() == 400

    expect mark(dealer, id).json_at("for_partners") == "true"
    expect ann.get("/tires/{other}").json_at("for_partners") == "false"
    expect ann.patch("/tires/{id}", `{"rack":"B2"}`).json_at("for_partners") == "true"
    expect mark(dealer, id, false).json_at("for_partners") == "false"
    expect mark(dealer, 99).status() == 404
  })
}

test "a correction doesn't bring back a mark that the dealer takes off meanwhile" {
  with_server(() => {
    dealer = logged_in("dealer")
    (ann, id) = (hire(dealer, "ann"), stock_tire(dealer))
    _ = mark(dealer, id)
    statuses = simulate(only: [], () => tasks.map_index(2, i => {
      reply = if i == 0 {
        ann.patch("/tires/{id}", `{"rack":"B2"}`)
      } else {
        mark(dealer, id, false)
      }

      reply.status()
    }))

    expect statuses == [200, 200]
    saved = dealer.get("/tires/{id}")
    expect saved.text_at("rack") == "B2" and saved.json_at("for_partners") == "false"
  })
}

test "when two people sell a tire at once, only one succeeds" {
  with_server(() => {
    dealer = logged_in("dealer")
    (sellers, id) = ([hire(dealer, "ann"), hire(dealer, "bo")], stock_tire(dealer))
    statuses = tasks.map_index(2, i => sellers[i].delete("/tires/{id}").status())
    expect statuses.sorted() == [204, 404]
  })
}

test "two corrections at once are both kept" {
  with_server(() => {
    dealer = logged_in("dealer")
    (id, patches) = (stock_tire(dealer), [`{"rack":"B2"}`, `{"tread_mm":4}`])
    expect tasks.map_index(2, i => dealer.patch("/tires/{id}", patches[i]).status()) == [200, 200]
    saved = dealer.get("/tires/{id}")
    expect saved.text_at("rack") == "B2" and saved.json_at("tread_mm") == "4.0"
  })
}

// A second row would let one real tire be proposed as its own match.
test "a retry doesn't add a tire twice, even if a reply is lost" {
  with_server(() => {
    dealer = logged_in("dealer").with_header("idempotency-key", "k")
    _ = simulate(only: [:lost_reply], () => post_tire(dealer))
    expect post_tire(dealer).status() == 201
    expect dealer.get("/tires").int_at("items.size") == 1
  })
}

// ## Spaces around a brand or a rack

test "a stray space doesn't hide a new tire" {
  with_server(() => {
    dealer = logged_in("dealer")
    _ = stock_tire(dealer)
    added = post_tire(dealer, NewTire { brand: " BF Goodrich ", rack: "C 2 " })
    expect added.text_at("brand") == "BF Goodrich" and added.text_at("rack") == "C 2"
    expect found_ids(search(dealer, `brand = "bf goodrich" and rack = "C 2"`)) == [2]
    expect post_tire(dealer, NewTire { brand: "   " }).status() == 400
  })
}

// Every character that Unicode counts as a space, such as a tab or a no-break space.
fn all_spaces() -> List<Text> {
  var spaces = List<Text>()
  for code in 0..=0x10FFFF {
    if Char.of(u32(code)) is some(char) and char.is_space() { spaces.push("{char}") }
  }

  spaces
}

// Each is a text as it's sent, and as it should be saved.
fn padded_labels() -> List<(Text, Text)> {
  var labels = List<(Text, Text)>()
  for space in all_spaces() {
    for label in ["v v", "Š".repeat(100)] {
      for sent in ["{space}{label}", "{label}{space}", " {space}{label}{space} "] {
        labels.push((sent, label))
      }
    }
  }

  labels
}

fn expect_labeled(client: TestClient, id: Int, label: Str) {
  found = search(client, "id = {id} and brand = \"{label}\" and rack = \"{label}\"")
  expect (label, found_ids(found)) == (label, [id])
  expect found.text_at("items.0.brand") == label and found.text_at("items.0.rack") == label
}

test "any space is dropped from the ends of a brand or a rack, new or corrected" {
  set_time_limit(2m)
  with_server(() => {
    dealer = logged_in("dealer")
    for (sent, label) in padded_labels() {
      expect_labeled(dealer, stock_tire(dealer, NewTire { brand: sent, rack: sent }), label)

      id = stock_tire(dealer)
      _ = dealer.patch("/tires/{id}", json.object().put("brand", sent).put("rack", sent).finish())
      expect_labeled(dealer, id, label)
    }

    for space in all_spaces() {
      expect post_tire(dealer, NewTire { rack: space }).status() == 400
    }

    expect post_tire(dealer, NewTire { brand: " {"a".repeat(101)} " }).status() == 400
  })
}

// Tire n has character n at the ends and in the middle. None after U+3000 is a space.
const stock_of_each_character: Sql = """
  insert into tire (size, brand, tread_mm, load_index, date_code, rack, for_partners)
  select '225/45R17', concat(c, 'a', c, 'b', c), 6.5, 94, '2324', concat(c, c, 'A', c, '1', c, c), n % 2 = 0
  from generate_series(1, 12300) n, chr(n) c order by n
  """

test "tires that were saved earlier lose just the spaces at the ends of a brand or a rack" {
  set_time_limit(2m)
  shop.with_old_data([stock_of_each_character], () => {
    dealer = logged_in("dealer")
    var seen = 0, after: Text? = ""
    while after is some(cursor) {
      page = json.decode<db.Page<Tire>>(dealer.get("/tires?after={cursor}").body)
      for one in page.items {
        seen += 1
        char = Char.of(u32(seen)) else panic("that isn't a character")
        end = if char.is_space() { "" } else { "{char}" }
        expect one.id.value == seen and one.for_partners == (seen % 2 == 0)
        expect (one.brand, one.rack) == ("{end}a{char}b{end}", "{end}{end}A{char}1{end}{end}")
      }

      after = page.next
    }

    expect seen == 12_300
  })
}

// So dropping them can't leave a saved brand or rack empty, and its tire unreadable.
test "a brand or a rack could never be just spaces" {
  expect all_spaces().all(space => space.is_blank())
}

test "the database refuses a space at an end, as from an older copy of the server" {
  with_server(() => {
    _ = stock_tire(logged_in("dealer"))
    with db.Pool = db.new_pool(), db.Db = test_db.of_scene() {
      for (brand, rack) in [(" Nokian", "A1"), ("Nokian", "A1 ")] {
        expect db.execute("update tire set brand = {brand}, rack = {rack}") fails error.Error {
          cause: :constraint(_),
          ..,
        }
      }
    }
  })
}

// ## Brands and racks that look alike

test "brands that look just alike are one brand" {
  with_server(() => {
    dealer = logged_in("dealer")
    twins: List<(Text, Text)> = [
      ("Nokian", "Nokian\u{200b}"),
      ("BF Goodrich", "BF\u{a0} Goodrich"),
      ("Kl\u{e9}ber", "Kle\u{301}ber"),
    ]

    for (plain, pasted) in twins {
      for brand in [plain, pasted] {
        expect post_tire(dealer, NewTire { brand }).text_at("brand") == plain
      }
    }

    expect axle_ids(propose(dealer, "axles", same: "brand")) == [(1, 2), (3, 4), (5, 6)]
    expect found_ids(search(dealer, `brand = "Nokian"`)) == [1, 2]
  })
}

test "an invisible character is dropped from a correction, and doesn't count" {
  with_server(() => {
    dealer = logged_in("dealer")
    id = stock_tire(dealer)
    _ = dealer.patch("/tires/{id}", `{"rack":"\ufeff Bay \u200b 4"}`)
    expect dealer.get("/tires/{id}").text_at("rack") == "Bay 4"
    expect post_tire(dealer, NewTire { brand: "\u{200b}" }).status() == 400
    expect post_tire(dealer, NewTire { brand: "a".repeat(100) + "\u{200b}" }).status() == 201
  })
}

// Each is a way to send part of a word, and how it's saved. The last four mustn't change.
const spellings: [(Str, Str); 12] = [
  ("e\u{301}", "\u{e9}"),
  ("e\u{200b}\u{301}", "\u{e9}"),
  ("E\u{34f}\u{301}", "\u{c9}"),
  ("s\u{323}\u{307}", "\u{1e69}"),
  ("s\u{307}\u{323}", "\u{1e69}"),
  ("\u{212b}", "\u{c5}"),
  ("\u{1112}\u{1161}\u{11ab}", "\u{d55c}"),
  ("\u{958}", "\u{915}\u{93c}"),
  ("\u{e9}", "\u{e9}"),
  ("N", "N"),
  ("\u{fb01}", "\u{fb01}"),
  ("\u{b2}", "\u{b2}"),
]

const some_spaces: [Str; 4] = [" ", "\t", "\u{a0}", "\u{2000}"]
const some_invisibles: [Str; 4] = ["\u{200b}", "\u{ad}", "\u{feff}", "\u{e0001}"]

type Spelling = Int where 0 <= it < 12
type OfFour = Int where 0 <= it < 4
type Piece = letter(Spelling) | space(OfFour) | invisible(OfFour)

// Returns the pieces as they're sent, and as they should be saved.
fn label_of(pieces: [Piece]) -> (Text, Text) {
  var sent = "", saved = "", is_after_space = false
  for piece in pieces {
    match piece {
      :letter(i) => {
        if is_after_space and not saved.is_empty() { saved += " " }
        sent += spellings[i].0
        saved += spellings[i].1
        is_after_space = false
      }
      :space(i) => {
        sent += some_spaces[i]
        is_after_space = true
      }
      :invisible(i) => sent += some_invisibles[i]
    }
  }

  (sent, saved)
}

// Sends the text as a brand and as a rack, of a new tire and in a correction.
fn expect_saved_as(staff: TestClient, sent: Str, saved: Str) {
  ids = [stock_tire(staff), stock_tire(staff)]
  replies = [
    post_tire(staff, NewTire { brand: sent }),
    post_tire(staff, NewTire { rack: sent }),
    staff.patch("/tires/{ids[0]}", json.object().put("brand", sent).finish()),
    staff.patch("/tires/{ids[1]}", json.object().put("rack", sent).finish()),
  ]

  for i, reply in replies {
    if 1 <= saved.char_count() <= 100 {
      expect staff.get("/tires/{reply.int_at("id")}").body == reply.body
      expect reply.text_at(["brand", "rack"][i % 2]) == saved
    } else {
      expect reply.status() == 400
    }
  }
}

test "a brand or a rack is saved in one form, however it's sent" (labels: [[Piece; 10]; 5]) {
  set_time_limit(2m)
  with_server(() => {
    dealer = logged_in("dealer")
    for pieces in labels {
      (sent, saved) = label_of(pieces)
      expect_saved_as(dealer, sent, saved)
    }
  })
}

// Default_Ignorable_Code_Point, from Unicode's DerivedCoreProperties.txt.
const invisible_ranges: List<(Int, Int)> = [
  (0xAD, 0xAD),
  (0x34F, 0x34F),
  (0x61C, 0x61C),
  (0x115F, 0x1160),
  (0x17B4, 0x17B5),
  (0x180B, 0x180F),
  (0x200B, 0x200F),
  (0x202A, 0x202E),
  (0x2060, 0x206F),
  (0x3164, 0x3164),
  (0xFE00, 0xFE0F),
  (0xFEFF, 0xFEFF),
  (0xFFA0, 0xFFA0),
  (0xFFF0, 0xFFF8),
  (0x1BCA0, 0x1BCA3),
  (0x1D173, 0x1D17A),
  (0xE0000, 0xE0FFF),
]

test "every invisible character is dropped, and every kind of space becomes a plain one" {
  with_server(() => {
    dealer = logged_in("dealer")
    for (first, last) in invisible_ranges {
      var run = ""
      for code in first..=last {
        run.push_char(Char.of(u32(code)) else panic("not a character"))
      }

      expect_saved_as(dealer, "{run} No{run}kian {run} X", "Nokian X")
      expect_saved_as(dealer, run, "")
    }

    for space in all_spaces() { expect_saved_as(dealer, "a{space}b{space}{space}c", "a b c") }
  })
}

test "a brand's or a rack's characters are counted as they're saved" {
  with_server(() => {
    dealer = logged_in("dealer")
    for (sent, saved) in spellings {
      for count in [50, 51, 100, 101] {
        expect_saved_as(dealer, sent.repeat(count), saved.repeat(count))
      }
    }

    expect_saved_as(dealer, "a{" ".repeat(60_000)}b", "a b")

    // Putting these in order mustn't use up the request's time.
    accents = "a" + "\u{307}".repeat(16_000) + "\u{323}".repeat(16_000)
    expect post_tire(dealer, NewTire { brand: accents }).status() == 400
  })
}

// The last two would now be refused, as empty and as too long.
const pasted_labels: List<Text> = [
  "Nokian\u{200b}",
  "BF\u{a0} Goodrich",
  "Kle\u{301}ber",
  "\u{ad}",
  "\u{958}".repeat(100),
]

const pasted_stock: Sql = """
  insert into tire (size, brand, tread_mm, load_index, date_code, rack)
  select '225/45R17', label, 6.5, 94, '2324', label from unnest(array[
    'Nokian' || chr(8203), 'BF' || chr(160) || ' Goodrich', 'Kle' || chr(769) || 'ber', chr(173),
    repeat(chr(2392), 100)]) label
  """

test "a brand or a rack that was saved earlier stays as it is until that field is corrected" {
  shop.with_old_data([pasted_stock], () => {
    dealer = logged_in("dealer")
    for i, label in pasted_labels {
      id = i + 1
      expect dealer.patch("/tires/{id}", `{"tread_mm":5}`).status() == 200
      expect_labeled(dealer, id, label)
      expect dealer.patch("/tires/{id}", `{"rack":"B2"}`).text_at("brand") == label
    }

    expect dealer.patch("/tires/1", `{"brand":"Nokian"}`).status() == 200
    expect found_ids(search(dealer, `brand = "Nokian"`)) == [1]
    expect dealer.patch("/tires/2", json.encode(NewTire { brand: pasted_labels[1] })).status()
      == 200
    expect found_ids(search(dealer, `brand = "BF Goodrich"`)) == [2]
  })
}

test "a held tire keeps the brand that was saved earlier, and can still be moved" {
  shop.with_old_data([pasted_stock], () => {
    dealer = logged_in("dealer")
    id = stock_tire(dealer)
    expect shop.hold(dealer, [1, id]).status() == 201
    expect dealer.patch("/tires/1", `{"rack":"B2"}`).text_at("brand") == pasted_labels[0]
    expect dealer.patch("/tires/1", `{"brand":"Nokian"}`).text_at("code") == "tire_held"

    // A client may send back every field, and a brand that would be saved as it is isn't a change.
    sent_back = json.encode(NewTire { brand: pasted_labels[0], rack: "C3" })
    for (held, brand) in [(1, pasted_labels[0]), (id, "Nokian")] {
      moved = dealer.patch("/tires/{held}", sent_back)
      expect moved.text_at("brand") == brand and moved.text_at("rack") == "C3"
    }

    padded = json.encode(NewTire { brand: " {pasted_labels[0]} " })
    expect dealer.patch("/tires/1", padded).text_at("brand") == pasted_labels[0]
  })
}
