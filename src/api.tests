import json
import server/scenarios { Reply }
import ./scene { admin, with_lab }

with scenarios

// ## Names

// Tries to give that name to a person, an instrument, a mode and a grant.
fn name_each_kind(name: Str) -> List<Reply> {
  [
    ("/people", json.object().text("role", "researcher")),
    ("/instruments", json.object()),
    ("/instruments/1/modes", json.object()),
    ("/grants", json.object().int("holder_id", 2).int("budget_hours", 10)),
  ].map(((path, others)) => admin().post(path, others.text("name", name).finish()))
}

test "a name can't be all white space, and keeps any that's around it" {
  with_lab(_ => {
    for blank in [" ", "\t\n", "\u{a0}\u{2003}"] {
      for reply in name_each_kind(blank) {
        expect reply.status() == 400 and reply.text_at("field") == "name"
      }
    }

    for reply in name_each_kind(" Ann ") {
      expect reply.status() == 201 and reply.text_at("name") == " Ann "
    }
  })
}
