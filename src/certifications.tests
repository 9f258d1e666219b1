import server/scenarios
import ./scene { admin, new_instrument, new_mode, new_user, with_server }

with scenarios

test "only staff certify a person or withdraw it" {
  with_server(() => {
    (ann, sam) = (new_user("Ann"), new_user("Sam", "staff"))
    mode = new_mode(new_instrument("Zeiss"), "confocal")
    list = "/people/{ann.id}/certifications"

    expect ann.client.put("{list}/{mode}", "").status() == 403
    expect sam.client.put("{list}/{mode}", "").status() == 204
    expect admin().put("{list}/{mode}", "").status() == 204
    expect ann.client.get(list).int_at("items.size") == 1
    expect ann.client.get(list).int_at("items.0.certified_by") == sam.id

    expect ann.client.delete("{list}/{mode}").status() == 403
    expect sam.client.delete("{list}/{mode}").status() == 204
    expect sam.client.delete("{list}/{mode}").status() == 404
    expect ann.client.get(list).int_at("items.size") == 0

    expect sam.client.put("{list}/99", "").status() == 404
    expect sam.client.put("/people/99/certifications/{mode}", "").status() == 404
  })
}

test "a person's certifications are shown to them and to staff" {
  with_server(() => {
    (ann, bo) = (new_user("Ann"), new_user("Bo"))
    mode = new_mode(new_instrument("Zeiss"), "confocal")
    _ = admin().put("/people/{ann.id}/certifications/{mode}", "")

    expect bo.client.get("/people/{ann.id}/certifications").status() == 403
    expect admin().get("/people/{ann.id}/certifications").int_at("items.0.mode_id") == mode
    expect admin().get("/people/{bo.id}/certifications").int_at("items.size") == 0
    expect admin().get("/people/99/certifications").status() == 404
  })
}
