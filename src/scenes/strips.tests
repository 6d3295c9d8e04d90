// Scenes in which a technician adds racks and strips, and looks at them.
import server/scenarios
import ./helpers/requests { add_rack, add_supply, admin, patch_strip, post_strip }
import ./helpers/service { expect_error, with_service }
import ./helpers/sites { strip_b, supply_a, with_site }

with scenarios

test "a strip's outlets are numbered in the order that they're listed" {
  with_service(() => {
    (rack, supply) = (add_rack("R1"), add_supply("A"))
    id = post_strip("left", rack, supply).int_at("id")
    shown = admin().get("/strips/{id}")
    expect shown.text_at("name") == "left" and shown.int_at("rated_watts") == 1000
    expect shown.int_at("outlets.size") == 4 and shown.text_at("outlets.2.plug") == "c14"
    expect shown.int_at("outlets.3.number") == 4 and shown.text_at("outlets.3.plug") == "c20"
    expect admin().get("/strips/{id + 1}").status() == 404
  })
}

test "strips are listed by rack and by supply" {
  with_service(() => {
    (r1, r2, a, b) = (add_rack("R1"), add_rack("R2"), add_supply("A"), add_supply("B"))
    for (name, rack, supply) in [("x", r1, a), ("y", r1, b), ("x", r2, a)] {
      expect post_strip(name, rack, supply).status() == 201
    }

    expect admin().get("/racks").text_at("items.1.name") == "R2"
    expect admin().get("/strips").int_at("items.size") == 3
    expect admin().get("/strips?rack_id={r2}").int_at("items.size") == 1
    expect admin().get("/strips?supply_id={b}").text_at("items.0.name") == "y"
  })
}

test "a strip needs a rack with room, a supply, a rating, outlets and a name of its own" {
  with_service(() => {
    (rack, supply) = (add_rack("R1"), add_supply("A"))
    expect admin().post("/racks", `{"name":"R1"}`).text_at("code") == "name_taken"
    expect post_strip("s", 99, supply).text_at("field") == "rack_id"
    expect post_strip("s", rack, 99).text_at("field") == "supply_id"
    expect post_strip("s", rack, supply, rated_watts: 0).text_at("field") == "rated_watts"
    for outlets in ["[]", `[{"plug":"c14","count":128},{"plug":"c20","count":1}]`] {
      expect post_strip("s", rack, supply, outlets: outlets).text_at("field") == "outlets"
    }

    for n in 0..32 { expect post_strip("s{n}", rack, supply).status() == 201 }
    expect post_strip("s0", rack, supply).text_at("code") == "name_taken"
    expect_error(post_strip("s32", rack, supply), 409, "A rack holds at most 32 strips.")
  })
}

test "an unknown rack comes before an unknown supply, and both before a name that's taken" {
  with_site(ratings: [3000; 3], site => {
    site.wire_as_usual()
    expect_error(post_strip("a", 999, 999), 400, "rack_id: wasn't found")
    no_supply = post_strip("a", site.rack, 999)
    expect_error(no_supply, 400, "supply_id: wasn't found")
    corrected = patch_strip(strip_b, `{"name":"a","supply_id":999}`)
    expect corrected.status() == 400 and corrected.body == no_supply.body
  })
}

test "names that differ only in case or in a space aren't the same" {
  with_site(ratings: [3000; 3], site => {
    for name in ["A", "a "] { expect post_strip(name, site.rack, supply_a).status() == 201 }
  })
}
