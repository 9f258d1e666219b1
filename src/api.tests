import json
import sql
import server/scenarios { BodyType, Reply, anonymous, fill_in_path, served_routes }
import ./database/replaced
import ./scene {
  User, admin, bill_of, outcome, saved_rows, set_budget, set_clock, status_of, timestamp, with_lab,
  with_token, with_upgrade,
}

with scenarios

// ## Names

// Tries to give that name to a person, an instrument, a mode and a grant.
fn name_each_kind(name: Str) -> List<Reply> {
  [
    ("/people", json.object().text("role", "researcher")),
    ("/instruments", json.object()),
    ("/instruments/1/modes", json.object()),
    ("/grants", json.object().int("holder_id", 2).int("budget_hours", 10)),
  ].map(((path, others)) => admin().post(path, others.text("name", name).finish()))
}

test "a name can't be all white space, and keeps any that's around it" {
  with_lab(_ => {
    for blank in [" ", "\t\n", "\u{a0}\u{2003}"] {
      for reply in name_each_kind(blank) {
        expect reply.status() == 400 and reply.text_at("field") == "name"
      }
    }

    for reply in name_each_kind(" Ann ") {
      expect reply.status() == 201 and reply.text_at("name") == " Ann "
    }
  })
}

test "a name's limit is in characters, and not bytes" {
  with_lab(_ => {
    longest = "\u{1F52C}".repeat(200)
    for reply in name_each_kind(longest) {
      expect reply.status() == 201 and reply.text_at("name") == longest
    }

    for reply in name_each_kind("\u{1F52C}".repeat(201)) { expect reply.status() == 400 }
  })
}

const blank_names: Sql = """
  insert into person (name, role) values (' ', 'researcher');
  insert into instrument (name) values (' ');
  insert into mode (instrument_id, name) values (1, ' ');
  insert into research_grant (name, holder_id, budget_hours) values (' ', 2, 10);
  insert into spender (grant_id, person_id) values (1, 2)
  """

test "blank names that were already saved stay, and still work" {
  with_upgrade(before: replaced.cut_covers_corrections, inserts: [blank_names], scene: () => {
    client = with_token("nameless", admin().post("/people/2/token", "").text_at("token"))
    expect client.get("/me").text_at("name") == " "
    for list in ["/instruments", "/instruments/1/modes", "/grants"] {
      expect client.get(list).text_at("items.0.name") == " "
    }

    user = User { id: 2, client }
    user.certify(1)
    expect outcome(user.book(1, 1, "09:00", "10:00")) == "201"
    expect user.check_in("/bookings/1", "09:00").status() == 200
    expect client.get("/grants/1/usage").text_at("lines.0.researcher") == " "
    for hours in [20, 1] { expect set_budget(1, hours).text_at("name") == " " }
  })
}

// ## Writes that take no body

test "a check-out that says when it happened is refused, before its booking is looked for" {
  with_lab(lab => {
    booking = lab.book_bo("09:00", "10:00")
    _ = lab.bo.check_in(booking, "09:00")
    set_clock("Tue 05:00")

    backdated = json.object().text("checked_out_at", timestamp("10:00")).finish()
    for body in [backdated[..], "[]", "null", "["] {
      expect lab.bo.client.post("{booking}/check-out", body).status() == 400
    }

    expect status_of(booking) == "in_use"
    hidden = lab.ann.client.post("{booking}/check-out", backdated)
    missing = lab.ann.client.post("/bookings/99/check-out", backdated)
    expect (hidden.status(), missing.status(), hidden.body) == (400, 400, missing.body)
    expect bill_of(lab.bo.client.post("{booking}/check-out", `{}`)) == (1200, 1140)
  })
}

test "a limit or a time that a write would ignore is refused, and it works without one" {
  with_lab(lab => {
    (due, coming) = (lab.book_bo("09:00", "10:00"), lab.book_bo("10:00", "11:00"))
    spender = "/grants/{lab.anns_grant}/spenders/{lab.bo.id}"
    certification = "/people/1/certifications/{lab.mode}"
    (nothing, kind) = each(("", BodyType.json), ("", :text), (`{}`, :json), (" \{ }\n", :form))
    for (client, method, path, field, status) in [
      (lab.bo.client, "POST", "{due}/check-in", "checked_in_at", 200),
      (lab.bo.client, "POST", "{due}/check-out", "checked_out_at", 200),
      (lab.bo.client, "POST", "{coming}/cancel", "reason", 200),
      (lab.ann.client, "PUT", spender, "max_hours", 204),
      (lab.ann.client, "DELETE", spender, "max_hours", 204),
      (admin(), "PUT", certification, "expires_at", 204),
      (admin(), "DELETE", certification, "expires_at", 204),
      (admin(), "POST", "/people/{lab.bo.id}/token", "expires_at", 201),
    ] {
      before = saved_rows()
      body = json.object().text(field, timestamp("09:00")).finish()
      expect client.call(method, path, body).status() == 400 and saved_rows() == before
      expect client.call(method, path, nothing, kind).status() == status
    }
  })
}

test "a body is refused after a 401, and after the 403 of a route for staff" {
  with_lab(lab => {
    (path, body) = ("/people/{lab.bo.id}/token", `{"expires_at":"2028-01-01T00:00:00Z"}`)
    expect anonymous().post(path, body).status() == 401
    expect lab.ann.client.post(path, body).status() == 403
    expect admin().post(path, body).status() == 400
    expect lab.bo.client.get("/me").status() == 200
  })
}

// This finds the routes by itself, including any that's added later. No route has a use for any of
// these bodies, whether or not it takes one.
test "no write accepts a body that it has no use for" {
  with_lab(lab => {
    _ = lab.book_ann("09:00", "10:00")
    (writes, before) = (served_routes().filter(((method, _)) => method != "GET"), saved_rows())
    var accepting = Set<Text>()
    for (method, pattern) in writes {
      for path in fill_in_path(pattern, ["1", "99"]) {
        for body in [
          `{"x":1}`,
          `{"x":null}`,
          `{"":{}}`,
          `{}{}`,
          `{`,
          `"{}"`,
          "[]",
          "null",
          "0",
          " ",
        ] {
          for kind in [BodyType.json, :form] {
            if admin().call(method, path, body, kind).status() != 400 {
              accepting.add("{method} {pattern}")
            }
          }
        }
      }
    }

    expect accepting.keys() == []
    expect writes.size >= 15 and saved_rows() == before
  })
}
