import tasks
import server/scenarios { Reply, anonymous, fill_in_path, served_routes }
import ./scene { User, admin, new_user, race, with_server, with_token }

with scenarios

test "the admin adds a person, and a stranger can't" {
  with_server(() => {
    ann = `{"name":"Ann","role":"researcher"}`
    expect anonymous().post("/people", ann).status() == 401
    expect with_token("eve", "a token that was never issued").post("/people", ann).status() == 401
    expect admin().post("/people", `{"name":"","role":"researcher"}`).status() == 400

    added = admin().post("/people", ann)
    expect added.status() == 201
    expect added.body == `{"id":2,"name":"Ann","role":"researcher"}`
  })
}

test "only staff add people and hand out tokens, and a new token ends the last one" {
  with_server(() => {
    (ann, sam) = (new_user("Ann"), new_user("Sam", "staff"))
    expect ann.client.get("/me").text_at("name") == "Ann"
    expect ann.client.post("/people", `{"name":"Eve","role":"staff"}`).status() == 403
    expect ann.client.post("/people/{sam.id}/token", "").status() == 403
    expect sam.client.post("/people/99/token", "").status() == 404

    token = sam.client.post("/people/{ann.id}/token", "").text_at("token")
    expect ann.client.get("/me").status() == 401
    expect with_token("Ann", token).get("/me").int_at("id") == ann.id
  })
}

test "a token that's issued to the admin works beside ADMIN_TOKEN, and ends only the last issued" {
  with_server(() => {
    first = with_token("first", admin().post("/people/1/token", "").text_at("token"))
    expect first.get("/me").body == admin().get("/me").body
    second = with_token("second", first.post("/people/1/token", "").text_at("token"))
    expect [first, second, admin()].map(client => client.get("/me").status()) == [401, 200, 200]
  })
}

test "the list of people comes in pages, and only to those who sign in" {
  with_server(() => {
    ann = new_user("Ann")
    expect anonymous().get("/people").status() == 401

    first = ann.client.get("/people?limit=1")
    expect first.json_at("items") == `[{"id":1,"name":"admin","role":"staff"}]`
    expect ann.client.get("/people?after={first.text_at("next")}").text_at("items.0.name") == "Ann"
  })
}

// Replaces the user's token after their request has signed in, and before its body has all arrived.
// That takes under the 3 s after which the library would look at the token again by itself. Returns
// the request's reply, and the user with their new token.
fn replace_token_during(user: User, method: Str, path: Str) -> (Reply, User) {
  (reply, token) = tasks.all(
    () => user.client.with_slow_body(2s).call(method, path, "\{      }"),
    () => {
      _ = tasks.sleep(1s)
      admin().post("/people/{user.id}/token", "").text_at("token")
    },
  )

  (reply, User { id: user.id, client: with_token(user.client.name, token) })
}

test "a stolen token can't get itself a new one, by a request that it began before it was replaced" {
  with_server(() => {
    stolen = new_user("Sam", "staff")
    (reply, sam) = replace_token_during(stolen, "POST", "/people/{stolen.id}/token")
    expect reply.status() == 401
    expect sam.client.get("/me").status() == 200
  })
}

// This finds the routes by itself, including any that's added later.
test "no route serves a request whose token was replaced while it was arriving" {
  with_server(() => {
    var sam = new_user("Sam", "staff"), served = List<Text>()
    routes = served_routes().filter(((_, pattern)) => pattern != "/healthz")
    for (method, pattern) in routes {
      (reply, renewed) = replace_token_during(sam, method, fill_in_path(pattern, ["1"])[0])
      if reply.status() != 401 { served.push("{method} {pattern}") }
      sam = renewed
    }

    expect routes.size >= 27 and served == []

    // It's the replacement that they were refused for, and not their slowness.
    expect sam.client.with_slow_body(2s).post("/instruments", `{"name":"Zeiss"}`).status() == 201
  })
}

test "a stolen token that races its replacement never ends up as the one that works" {
  with_server(() => {
    stolen = new_user("Sam", "staff")
    path = "/people/{stolen.id}/token"
    (thiefs, admins) = race(() => stolen.client.post(path, ""), () => admin().post(path, ""))
    expect with_token("Sam", admins.text_at("token")).get("/me").status() == 200
    if thiefs.status() != 401 {
      expect with_token("thief", thiefs.text_at("token")).get("/me").status() == 401
    }
  })
}
