import server/scenarios { anonymous }
import ./scene { admin, with_server, with_token }

with scenarios

test "the admin adds a person, and a stranger can't" {
  with_server(() => {
    ann = `{"name":"Ann","role":"researcher"}`
    expect anonymous().post("/people", ann).status() == 401
    expect with_token("eve", "a token that was never issued").post("/people", ann).status() == 401
    expect admin().post("/people", `{"name":"","role":"researcher"}`).status() == 400

    added = admin().post("/people", ann)
    expect added.status() == 201
    expect added.body == `{"id":2,"name":"Ann","role":"researcher"}`
  })
}
