import server/scenarios
import ./scene { new_instrument, new_mode, new_user, admin, outcome, with_server }

with scenarios

test "staff add instruments and modes, and a researcher only lists them" {
  with_server(() => {
    ann = new_user("Ann").client
    (zeiss, leica) = (new_instrument("Zeiss"), new_instrument("Leica"))
    _ = new_mode(zeiss, "confocal")
    sted = new_mode(leica, "STED")

    expect ann.post("/instruments", `{"name":"Nikon"}`).status() == 403
    expect ann.post("/instruments/{zeiss}/modes", `{"name":"TIRF"}`).status() == 403
    expect ann.get("/instruments").int_at("items.size") == 2
    expect ann.get("/instruments/{leica}/modes").json_at("items")
      == "[\{\"id\":{sted},\"instrument_id\":{leica},\"name\":\"STED\"}]"
    expect ann.get("/instruments/99/modes").status() == 404
    expect admin().post("/instruments/99/modes", `{"name":"TIRF"}`).status() == 404
  })
}

test "a mode's name only has to be unique on its instrument" {
  with_server(() => {
    (zeiss, leica) = (new_instrument("Zeiss"), new_instrument("Leica"))
    expect outcome(admin().post("/instruments", `{"name":"Zeiss"}`)) == "409 name_taken"

    confocal = `{"name":"confocal"}`
    expect outcome(admin().post("/instruments/{zeiss}/modes", confocal)) == "201"
    expect outcome(admin().post("/instruments/{zeiss}/modes", confocal)) == "409 name_taken"
    expect outcome(admin().post("/instruments/{leica}/modes", confocal)) == "201"
  })
}
