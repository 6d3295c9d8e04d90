// Scenes in which a technician moves a single cord.
import server/scenarios
import ./helpers/requests { admin, move_cord }
import ./helpers/service { expect_error, with_service }
import ./helpers/sites { add_mixed_site, db_on_a, strip_a1, strip_a2, strip_b, strip_b1, with_site }

with scenarios

test "a cord moves with its load, unless that would break a rule" {
  with_service(() => {
    site = add_mixed_site()
    _ = site.post_server(
      "web",
      [(strip_a1, 1), (strip_b1, 1)],
      watts: 600,
      needs_two_supplies: true,
    )
    _ = site.post_server("db", [(strip_a2, 1)], watts: 500)
    expect move_cord(1, strip_a2, 2).text_at("code") == "overload"
    expect move_cord(2, strip_a2, 2).text_at("code") == "same_supply"
    expect move_cord(1, strip_b1, 2, may_lose_generator: true).text_at("code") == "same_supply"
    expect move_cord(99, strip_a2, 2).status() == 404

    _ = admin().patch("/servers/2", `{"watts":400}`)
    expect move_cord(1, strip_a2, 2).status() == 200
    shown = admin().get("/strips/{strip_a2}")
    expect shown.int_at("load_watts") == 1000 and shown.int_at("outlets.1.cord_id") == 1
    expect admin().get("/strips/{strip_a1}").int_at("load_watts") == 0

    expect move_cord(3, strip_b1, 2).text_at("code") == "loses_generator"
    expect move_cord(3, strip_b1, 2, may_lose_generator: true).status() == 200
  })
}

test "a refused move says why" {
  with_site(ratings: [3000; 3], site => {
    site.wire_as_usual()
    taken = "The cord can't go there: the outlet holds another cord."
    expect_error(move_cord(db_on_a, strip_b, 1), 409, taken, code: "outlet_taken")
  })
}
