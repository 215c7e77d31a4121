import net
import tasks
import server/scenarios {
  Reply, TestClient, anonymous, as_user, becomes_true, checkpoint, start, start_command,
}
import ./shop {
  hire, logged_in, login_body, mark, partner_of, password_of, stock_tire, with_server,
}

with scenarios

test "a session needs the right password, and ends at logout" {
  with_server(() => {
    expect anonymous().post("/login", login_body("dealer", "a wrong guess")).status() == 401
    dealer = logged_in("dealer")
    expect dealer.get("/tires").status() == 200
    expect dealer.post("/logout", "").status() == 204
    expect dealer.get("/tires").status() == 401
  })
}

test "only the dealer adds, lists and removes staff" {
  with_server(() => {
    dealer = logged_in("dealer")
    ann = hire(dealer, "ann")
    listed = dealer.get("/staff")
    expect listed.text_at("items.0.role") == "dealer"
      and listed.text_at("items.1.role") == "counter"
    (dealer_id, ann_id) = (listed.text_at("items.0.id"), listed.text_at("items.1.id"))

    expect ann.get("/tires").status() == 200
    expect ann.get("/staff").status() == 403
    expect ann.post("/staff", login_body("bo", password_of("bo"))).status() == 403
    expect ann.delete("/staff/{dealer_id}").status() == 403

    expect dealer.post("/staff", login_body("Ann", password_of("ann"))).status() == 409
    expect dealer.delete("/staff/{dealer_id}").status() == 403
    expect dealer.delete("/staff/{ann_id}").status() == 204
    expect ann.get("/tires").status() == 401
  })
}

test "a new password ends the old one and its sessions" {
  with_server(() => {
    ann = hire(logged_in("dealer"), "ann")
    renewed = as_user("ann").with_login(shop.set_password(ann, "only Ann knows"))
    expect ann.get("/tires").status() == 401 and renewed.get("/tires").status() == 200
    expect anonymous().post("/login", login_body("ann", password_of("ann"))).status() == 401
    expect anonymous().post("/login", login_body("ann", "only Ann knows")).status() == 200
  })
}

// ## Which account is the dealer

fn start_as(name: Str) {
  start(["DEALER_NAME={name}", "DEALER_PASSWORD={password_of(name)}"])
}

fn try_login(name: Str) -> Reply {
  anonymous().post("/login", login_body(name, password_of(name)))
}

test "a start with another name shuts the former dealer out, until a start with theirs" {
  with_server(() => {
    first = logged_in("dealer")
    (one, other) = (stock_tire(first), stock_tire(first))
    (ann, partner) = (hire(first, "ann"), partner_of(first))

    start_as("dealer2")
    expect mark(first, one).status() == 401
    expect try_login("dealer").text_at("code") == "shut_out"
    second = logged_in("dealer2")
    expect mark(second, one).status() == 200
    expect ann.get("/tires").status() == 200 and partner.get("/tires").status() == 200

    start(["DEALER_NAME=dealer"])  // DEALER_PASSWORD is still dealer2's.
    expect mark(logged_in("dealer"), other).status() == 200
    expect mark(first, other).status() == 401 and mark(second, other).status() == 401
    expect try_login("dealer2").text_at("code") == "shut_out"

    start(["DEALER_NAME="])
    expect try_login("dealer").status() == 200
    expect try_login("dealer2").text_at("code") == "shut_out"
    expect partner.get("/tires").int_at("items.size") == 2
  })
}

fn is_dealer(client: TestClient) -> Bool { client.get("/staff").status() == 200 }

// Those of these names that can log in and act as the dealer.
fn acting_dealers(names: [Text]) -> List<Text> {
  names.filter(name => {
    reply = try_login(name)
    reply.status() == 200 and is_dealer(as_user(name).with_login(reply))
  })
}

type Named = nobody | dealer | dealer2 | dealer3 | ann
data Start { named: Named, has_password: Bool, is_in_capitals: Bool }

test "after any starts, only the latest usable name is the dealer" (starts: [Start; 6]) {
  set_time_limit(5m)
  with_server(() => {
    first = logged_in("dealer")
    (ann, partner) = (hire(first, "ann"), partner_of(first))
    _ = mark(first, stock_tire(first))
    var dealer = Named.dealer, added: List<Named> = [:dealer]
    var open: List<TestClient> = [first], ended = List<TestClient>()

    for next in starts {
      name = if next.named == :nobody { "" } else { next.named.name }
      typed = if next.is_in_capitals { name.upper_ascii() } else { copy name }
      password = if next.has_password { password_of(name) } else { "" }
      start(["DEALER_NAME={typed}", "DEALER_PASSWORD={password}"])

      if next.has_password and next.named is not :nobody | :ann { added.push_unique(next.named) }
      if added.has(next.named) and next.named != dealer {
        dealer = next.named
        ended.append(replace(edit open, []))
      }

      expect acting_dealers(Named.all.map(one => copy one.name)) == [dealer.name]
      expect ended.all(session => session.get("/tires").status() == 401)
      expect open.all(is_dealer)
      expect ann.get("/tires").status() == 200 and try_login("ann").status() == 200
      expect partner.get("/tires").int_at("items.size") == 1
      open.push(logged_in(dealer.name))
    }
  })
}

// Starts another copy of the server beside the first, and waits until it answers.
fn start_copy(name: Str, port: net.Port) {
  _ = start_command("PORT={port} DEALER_NAME={name} DEALER_PASSWORD='{password_of(name)}'")
  visitor = anonymous().with_port(port)
  expect becomes_true(1m, () => visitor.get("/healthz").end is :status(200))
}

test "copies that start at once leave one dealer, even on a copy that's still running" {
  set_time_limit(5m)
  names: List<Text> = [each("dealer2", "dealer3"), "dealer4"]
  ports: List<net.Port> = [9001, 9002]
  with_server(() => {
    start_as("dealer2")
    start_as("dealer")
    former = logged_in("dealer")
    _ = simulate(only: [], () => tasks.map_index(2, i => start_copy(names[i], ports[i])))

    expect former.get("/tires").status() == 401
    acting = acting_dealers(["dealer", "dealer2", "dealer3", "dealer4"])
    expect acting.size == 1 and names.has(acting[0])
  })
}

test "a start that's cut short never leaves two dealers, or none" {
  set_time_limit(5m)
  name = each("dealer2", "dealer3")
  with_server(() => {
    start_as("dealer2")
    start_as("dealer")

    // Only the first copy is left running, so nothing finishes what the second began.
    _ = simulate(only: [:process_crash, :lost_reply], () => {
      second = start_command("PORT=9001 DEALER_NAME={name} DEALER_PASSWORD='{password_of(name)}'")
      expect becomes_true(
        1h,
        () => second.exit_code() is not none or second.stdout().contains("ready"),
      )
    })

    expect acting_dealers(["dealer", "dealer2", "dealer3"]).size == 1
    start_as(name)
    expect acting_dealers(["dealer", "dealer2", "dealer3"]) == [name]
  })
}

// This is done behind the library's back, so it ends no session.
fn set_all_disabled(disabled: Bool) {
  shop.execute_directly("update st_member set disabled = {disabled}")
}

test "a session that was shut out in the database doesn't come back with its account" {
  with_server(() => {
    stolen = logged_in("dealer")
    set_all_disabled(true)
    if each(false, true) { start_as("dealer2") }
    start_as("dealer")
    expect is_dealer(logged_in("dealer"))
    expect stolen.get("/tires").status() == 401
  })
}

test "of two dealers that an earlier build left, a start keeps the one that it names" {
  (named, other) = each(("dealer", "dealer2"), ("dealer2", "dealer"))
  with_server(() => {
    start_as("dealer2")
    set_all_disabled(false)
    (kept, ended) = (logged_in(named), logged_in(other))
    start_as(named)
    expect is_dealer(kept) and ended.get("/tires").status() == 401
    expect acting_dealers(["dealer", "dealer2"]) == [named]
  })
}

test "a name that couldn't be used is logged, and works once it can be" {
  with_server(() => {
    dealer = logged_in("dealer")
    _ = hire(dealer, "ann")
    for (name, password) in [("ann", "a long enough one"), ("bo", "short")] {
      since = checkpoint()
      start(["DEALER_NAME={name}", "DEALER_PASSWORD={password}"])
      expect since.was_logged("nobody was shut out") and is_dealer(dealer)
    }

    expect dealer.delete("/staff/{dealer.get("/staff").text_at("items.1.id")}").status() == 204
    for name in ["ann", "bo"] {
      start_as(name)
      expect acting_dealers(["dealer", "ann", "bo"]) == [name]
    }
  })
}
