import server/scenarios
import ./scene { admin, new_grant, new_user, outcome, with_server }

with scenarios

test "only staff set up a grant, for a real person and with a budget that's in range" {
  with_server(() => {
    hal = new_user("Hal")
    grant = `{"name":"R01","holder_id":2,"budget_hours":10}`
    expect hal.client.post("/grants", grant).status() == 403
    expect admin().post("/grants", grant.replace(":2", ":99")).text_at("field") == "holder_id"
    expect admin().post("/grants", grant.replace(":10", ":-1")).status() == 400
    expect admin().post("/grants", grant.replace(":10", ":1000001")).status() == 400
    expect admin().post("/grants", grant).status() == 201
    expect hal.client.get("/grants").json_at("items")
      == `[{"id":1,"name":"R01","holder_id":2,"budget_hours":10}]`
    expect hal.client.get("/grants/1/spenders").json_at("items") == `[{"person_id":2}]`
  })
}

test "only the holder chooses the spenders, who can then see the grant" {
  with_server(() => {
    (hal, ann, bo) = (new_user("Hal"), new_user("Ann"), new_user("Bo"))
    spenders = "/grants/{new_grant(hal, hours: 10)}/spenders"
    expect ann.client.get("/grants").int_at("items.size") == 0
    expect ann.client.get(spenders).status() == 404
    expect ann.client.put("{spenders}/{ann.id}", "").status() == 404
    expect outcome(admin().put("{spenders}/{ann.id}", "")) == "403 not_the_holder"

    for _ in 0..2 {
      expect hal.client.put("{spenders}/{ann.id}", "").status() == 204
    }

    expect hal.client.put("{spenders}/99", "").status() == 404
    expect ann.client.get(spenders).int_at("items.size") == 2
    expect outcome(ann.client.put("{spenders}/{bo.id}", "")) == "403 not_the_holder"
    expect outcome(ann.client.delete("{spenders}/{hal.id}")) == "403 not_the_holder"

    expect hal.client.delete("{spenders}/{ann.id}").status() == 204
    expect hal.client.delete("{spenders}/{ann.id}").status() == 404
    expect ann.client.get("/grants").int_at("items.size") == 0
  })
}

test "removing a spender from one grant leaves them on the holder's others" {
  with_server(() => {
    hal = new_user("Hal")
    (first, second) = (new_grant(hal, hours: 1), new_grant(hal, hours: 1))
    expect hal.client.delete("/grants/{first}/spenders/{hal.id}").status() == 204
    expect hal.client.get("/grants/{first}/spenders").int_at("items.size") == 0
    expect hal.client.get("/grants/{second}/spenders").int_at("items.size") == 1
  })
}
