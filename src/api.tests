import json
import sql
import server/scenarios { Reply }
import ./scene { User, admin, outcome, set_budget, with_lab, with_token }

with scenarios

// ## Names

// Tries to give that name to a person, an instrument, a mode and a grant.
fn name_each_kind(name: Str) -> List<Reply> {
  [
    ("/people", json.object().text("role", "researcher")),
    ("/instruments", json.object()),
    ("/instruments/1/modes", json.object()),
    ("/grants", json.object().int("holder_id", 2).int("budget_hours", 10)),
  ].map(((path, others)) => admin().post(path, others.text("name", name).finish()))
}

test "a name can't be all white space, and keeps any that's around it" {
  with_lab(_ => {
    for blank in [" ", "\t\n", "\u{a0}\u{2003}"] {
      for reply in name_each_kind(blank) {
        expect reply.status() == 400 and reply.text_at("field") == "name"
      }
    }

    for reply in name_each_kind(" Ann ") {
      expect reply.status() == 201 and reply.text_at("name") == " Ann "
    }
  })
}

const blank_names: Sql = """
  insert into person (name, role) values (' ', 'researcher');
  insert into instrument (name) values (' ');
  insert into mode (instrument_id, name) values (1, ' ');
  insert into research_grant (name, holder_id, budget_hours) values (' ', 2, 10);
  insert into spender (grant_id, person_id) values (1, 2)
  """

test "blank names that were already saved stay, and still work" {
  scene.with_upgrade(steps: 37, inserts: [blank_names], scene: () => {
    client = with_token("nameless", admin().post("/people/2/token", "").text_at("token"))
    expect client.get("/me").text_at("name") == " "
    for list in ["/instruments", "/instruments/1/modes", "/grants"] {
      expect client.get(list).text_at("items.0.name") == " "
    }

    user = User { id: 2, client }
    user.certify(1)
    expect outcome(user.book(1, 1, "09:00", "10:00")) == "201"
    expect user.check_in("/bookings/1", "09:00").status() == 200
    expect client.get("/grants/1/usage").text_at("lines.0.researcher") == " "
    for hours in [20, 1] { expect set_budget(1, hours).text_at("name") == " " }
  })
}
