import server/scenarios { Reply }
import ./scene { admin, balance_of, outcome, path_of, set_clock, with_lab }

with scenarios

fn lines_of(reply: Reply) -> List<Text> {
  json.decode<Report>(reply.body).lines.map(line => {
    "{line.researcher} on {line.instrument}: {line.used_minutes}, {line.overrun_minutes} over"
  })
}

test "the report has a line for each researcher on each instrument, with sessions still running" {
  with_lab(lab => {
    (ann, bo, grant) = (lab.ann, lab.bo, lab.anns_grant)
    sted = lab.add_leica()
    ann.allow(bo, grant)
    (first, again) = (lab.book_ann("10:00", "10:30"), lab.book_ann("11:00", "11:30"))
    between = path_of(bo.book(lab.mode, grant, "10:30", "11:00"))
    elsewhere = path_of(bo.book(sted, grant, "11:00", "11:20"))
    other_grant = lab.book_bo("09:00", "10:00")
    expect ann.client.get("/grants/{grant}/usage").body
      == `{"used_minutes":0,"overrun_minutes":0,"lines":[]}`

    _ = bo.check_in(other_grant, "09:00")
    _ = bo.check_out(other_grant, "10:00")
    _ = ann.check_in(first, "10:00")
    _ = bo.check_in(between, "10:30")
    _ = ann.check_out(first, "10:40")
    _ = bo.check_out(between, "11:00")
    _ = ann.check_in(again, "11:00")
    _ = bo.check_in(elsewhere, "11:05")
    set_clock("11:33")

    reply = ann.client.get("/grants/{grant}/usage")
    expect lines_of(reply)
      == ["Ann on Zeiss: 73, 13 over", "Bo on Zeiss: 20, 0 over", "Bo on Leica: 28, 13 over"]
    expect reply.int_at("used_minutes") == 121 and reply.int_at("overrun_minutes") == 26
    expect balance_of(grant) == "240/121/0/119"

    for booking in [again, elsewhere] { _ = admin().post("{booking}/check-out", "") }
    expect ann.client.get("/grants/{grant}/usage").body == reply.body
  })
}

test "the report is for the holder and staff, and not for a spender" {
  with_lab(lab => {
    path = "/grants/{lab.anns_grant}/usage"
    expect lab.bo.client.get(path).status() == 404
    lab.ann.allow(lab.bo, lab.anns_grant)
    expect outcome(lab.bo.client.get(path)) == "403 not_the_holder"
    expect admin().get(path).status() == 200
  })
}
