import server/scenarios { anonymous, as_user }
import ./shop { hire, logged_in, login_body, password_of, with_server }

with scenarios

test "a session needs the right password, and ends at logout" {
  with_server(() => {
    expect anonymous().post("/login", login_body("dealer", "a wrong guess")).status() == 401
    dealer = logged_in("dealer")
    expect dealer.get("/tires").status() == 200
    expect dealer.post("/logout", "").status() == 204
    expect dealer.get("/tires").status() == 401
  })
}

test "only the dealer adds, lists and removes staff" {
  with_server(() => {
    dealer = logged_in("dealer")
    ann = hire(dealer, "ann")
    listed = dealer.get("/staff")
    expect listed.text_at("items.0.role") == "dealer"
      and listed.text_at("items.1.role") == "counter"
    (dealer_id, ann_id) = (listed.text_at("items.0.id"), listed.text_at("items.1.id"))

    expect ann.get("/tires").status() == 200
    expect ann.get("/staff").status() == 403
    expect ann.post("/staff", login_body("bo", password_of("bo"))).status() == 403
    expect ann.delete("/staff/{dealer_id}").status() == 403

    expect dealer.post("/staff", login_body("Ann", password_of("ann"))).status() == 409
    expect dealer.delete("/staff/{dealer_id}").status() == 403
    expect dealer.delete("/staff/{ann_id}").status() == 204
    expect ann.get("/tires").status() == 401
  })
}

test "a new password ends the old one and its sessions" {
  with_server(() => {
    ann = hire(logged_in("dealer"), "ann")
    renewed = as_user("ann").with_login(shop.set_password(ann, "only Ann knows"))
    expect ann.get("/tires").status() == 401 and renewed.get("/tires").status() == 200
    expect anonymous().post("/login", login_body("ann", password_of("ann"))).status() == 401
    expect anonymous().post("/login", login_body("ann", "only Ann knows")).status() == 200
  })
}
