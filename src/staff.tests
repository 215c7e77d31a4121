import server/scenarios { Reply, anonymous, as_user, start }
import ./shop {
  hire, logged_in, login_body, mark, partner_of, password_of, stock_tire, with_server,
}

with scenarios

test "a session needs the right password, and ends at logout" {
  with_server(() => {
    expect anonymous().post("/login", login_body("dealer", "a wrong guess")).status() == 401
    dealer = logged_in("dealer")
    expect dealer.get("/tires").status() == 200
    expect dealer.post("/logout", "").status() == 204
    expect dealer.get("/tires").status() == 401
  })
}

test "only the dealer adds, lists and removes staff" {
  with_server(() => {
    dealer = logged_in("dealer")
    ann = hire(dealer, "ann")
    listed = dealer.get("/staff")
    expect listed.text_at("items.0.role") == "dealer"
      and listed.text_at("items.1.role") == "counter"
    (dealer_id, ann_id) = (listed.text_at("items.0.id"), listed.text_at("items.1.id"))

    expect ann.get("/tires").status() == 200
    expect ann.get("/staff").status() == 403
    expect ann.post("/staff", login_body("bo", password_of("bo"))).status() == 403
    expect ann.delete("/staff/{dealer_id}").status() == 403

    expect dealer.post("/staff", login_body("Ann", password_of("ann"))).status() == 409
    expect dealer.delete("/staff/{dealer_id}").status() == 403
    expect dealer.delete("/staff/{ann_id}").status() == 204
    expect ann.get("/tires").status() == 401
  })
}

test "a new password ends the old one and its sessions" {
  with_server(() => {
    ann = hire(logged_in("dealer"), "ann")
    renewed = as_user("ann").with_login(shop.set_password(ann, "only Ann knows"))
    expect ann.get("/tires").status() == 401 and renewed.get("/tires").status() == 200
    expect anonymous().post("/login", login_body("ann", password_of("ann"))).status() == 401
    expect anonymous().post("/login", login_body("ann", "only Ann knows")).status() == 200
  })
}

// ## Which account is the dealer

fn start_as(name: Str) {
  start(["DEALER_NAME={name}", "DEALER_PASSWORD={password_of(name)}"])
}

fn try_login(name: Str) -> Reply {
  anonymous().post("/login", login_body(name, password_of(name)))
}

test "a start with another name shuts the former dealer out, until a start with theirs" {
  with_server(() => {
    first = logged_in("dealer")
    (one, other) = (stock_tire(first), stock_tire(first))
    (ann, partner) = (hire(first, "ann"), partner_of(first))

    start_as("dealer2")
    expect mark(first, one).status() == 401
    expect try_login("dealer").text_at("code") == "shut_out"
    second = logged_in("dealer2")
    expect mark(second, one).status() == 200
    expect ann.get("/tires").status() == 200 and partner.get("/tires").status() == 200

    start(["DEALER_NAME=dealer"])  // DEALER_PASSWORD is still dealer2's.
    expect mark(logged_in("dealer"), other).status() == 200
    expect mark(first, other).status() == 401 and mark(second, other).status() == 401
    expect try_login("dealer2").text_at("code") == "shut_out"

    start(["DEALER_NAME="])
    expect try_login("dealer").status() == 200
    expect try_login("dealer2").text_at("code") == "shut_out"
    expect partner.get("/tires").int_at("items.size") == 2
  })
}
