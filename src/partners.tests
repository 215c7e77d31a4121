import server/scenarios
import server/test_db
import ./shop { at_once, hire, logged_in, new_partner, request_key, with_server }

with scenarios

fn stored_key_count() -> Int { test_db.rows("select id from st_key").size }

test "a key is shown once, listed under its partner, and revoked there" {
  with_server(() => {
    dealer = logged_in("dealer")
    (north, south) = (new_partner(dealer, "North"), new_partner(dealer, "South"))
    expect dealer.get("/partners").text_at("items.1.name") == "South"

    issued = request_key(dealer, north)
    expect issued.status() == 201 and issued.text_at("key").starts_with("tire_")
    key_id = issued.text_at("id")
    listed = dealer.get("/partners/{north}/keys")
    expect listed.text_at("items.0.id") == key_id and not listed.contains(issued.text_at("key"))
    expect dealer.get("/partners/{south}/keys").int_at("items.size") == 0

    expect dealer.delete("/partners/{south}/keys/{key_id}").status() == 404
    expect dealer.delete("/partners/{north}/keys/mistyped").status() == 404
    expect dealer.delete("/partners/{north}/keys/{key_id}").status() == 204
    expect stored_key_count() == 0
  })
}

test "a shop's name, a key's label and a hold's note are kept just as they're sent" {
  sent = " North\u{200b}  Garage "
  with_server(() => {
    dealer = logged_in("dealer")
    north = new_partner(dealer, sent)
    expect dealer.get("/partners").text_at("items.0.name") == sent

    new_key = json.object().put("label", sent).put("password", shop.password_of("dealer"))
    partner = shop.with_key(dealer.post("/partners/{north}/keys", new_key.finish()))
    expect dealer.get("/partners/{north}/keys").text_at("items.0.label") == sent

    id = shop.stock_tire(dealer)
    _ = shop.mark(dealer, id)
    placed = shop.hold(partner, [id], note: sent)
    expect placed.text_at("partner") == sent and placed.text_at("note") == sent
  })
}

test "a key takes the dealer, their password and a partner" {
  with_server(() => {
    dealer = logged_in("dealer")
    (ann, north) = (hire(dealer, "ann"), new_partner(dealer, "North"))
    expect request_key(ann, north).status() == 403
    expect request_key(dealer, north, "a wrong guess").status() == 403
    expect request_key(dealer, north + 1).status() == 404
    expect stored_key_count() == 0
  })
}

test "no key outlasts its partner, even one that's issued as they're removed" {
  with_server(() => {
    dealer = logged_in("dealer")
    north = new_partner(dealer, "North")
    expect request_key(dealer, north).status() == 201
    statuses = at_once(() => request_key(dealer, north), () => dealer.delete("/partners/{north}"))
    expect statuses == [201, 204] or statuses == [404, 204]
    expect stored_key_count() == 0
  })
}
