// Scenes in which a technician adds, changes and deletes supplies.
import server/scenarios
import ./helpers/requests { add_account, add_supply, admin }
import ./helpers/service { expect_error, with_service }
import ./helpers/sites { add_mixed_site, supply_a, supply_b, with_site }

with scenarios

test "a technician adds supplies, each with its own name" {
  with_service(() => {
    body = `{"name":"B","has_generator":true}`
    expect add_supply("A") == 1
    expect add_account("ann").client.post("/supplies", body).status() == 403
    added = add_account("tom", "technician").client.post("/supplies", body)
    expect added.body == `{"id":2,"name":"B","has_generator":true}`
    expect admin().post("/supplies", body).text_at("code") == "name_taken"
    expect add_account("bo").client.get("/supplies").text_at("items.1.name") == "B"
  })
}

test "a supply can gain a generator, and can be deleted only while it feeds no strip" {
  with_service(() => {
    site = add_mixed_site()
    changed = admin().patch("/supplies/{supply_b}", `{"has_generator":true}`)
    expect changed.body == `{"id":2,"name":"B","has_generator":true}`
    expect admin().patch("/supplies/{supply_b}", `{"name":"A"}`).status() == 409
    expect admin().delete("/supplies/{supply_b}").text_at("code") == "in_use"

    spare = add_supply("C")
    expect admin().delete("/supplies/{spare}").status() == 204
    expect admin().delete("/supplies/{spare}").status() == 404
  })
}

test "a supply can't be renamed to another's name, and that refusal has no code" {
  with_site(_ => {
    expect_error(admin().patch("/supplies/{supply_a}", `{"name":"B"}`), 409, "it already exists")
  })
}
