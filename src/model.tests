// Runs days of random requests against both the server and a plain model of the spec, which bills
// one minute at a time as the clock ticks, and after a correction bills the whole day again. The
// model calls none of the server's code.
import json
import random
import server/scenarios
import server/test_db
import ./scene {
  Lab, User, admin, balance_of, new_grant, new_instrument, new_mode, outcome, set_clock,
  time_of_day, with_lab,
}

with scenarios

type State = booked | canceled | in_use | finished

// People, grants and instruments are 0 or 1, and times are minutes of the day.
data Entry {
  person: Int,
  grant: Int,
  instrument: Int,
  start: Int,
  end: Int,
  path: Text = "",
  state: State = :booked,
  came: Int = 0,
  left: Int = 0,    // As it's been corrected.
  closed: Int = 0,  // As it really was.
  billed: Int = 0,
  overrun: Int = 0,
  adjustments: List<(Int, Int)> = [],  // Newest first.
}

const first_budget_hours = [5, 9]

data Model {
  now: Int = 9 * 60,
  budget_hours: [Int; 2] = first_budget_hours,
  entries: List<Entry> = [],
  arrivals: List<Int> = [],               // The entries that have checked in, in that order.
  uncertified: Set<(Int, Int)> = Set(),   // (person, instrument)
  not_spending: Set<(Int, Int)> = Set(),  // (person, grant)
  shared_minutes: Int = 0,
  added: [Int; 2] = [0, 0],  // What corrections have added to each grant.
  gains_in_use: Int = 0,     // How often they added to a session that was in use.
  cuts_into_gains: Int = 0,  // How many cuts were refused that rule 4 alone would allow.
}

fn Entry.is_there(self, minute: Int) -> Bool {
  @came <= minute and (@state is :in_use or minute < @left)
}

fn Model.tick(edit self) {
  for instrument in 0..2 {
    there = @arrivals.filter(at => {
      @entries[at].instrument == instrument and @entries[at].is_there(@now)
    })

    payer = there.first() else continue
    @entries[payer].billed += 1
    if @now >= @entries[payer].end { @entries[payer].overrun += 1 }
    if there.size > 1 {
      expect @now >= @entries[payer].end  // Whoever pays for a shared minute has run over.
      @shared_minutes += 1
    }
  }

  @now += 1
}

fn Model.answer_to_correction(self, at: Int, to: Int) -> Str {
  entry = @entries[at]
  match entry.state {
    :canceled => "409 canceled"
    :booked => if @now < entry.end { "409 booked" } else { "409 missed" }
    :in_use => if entry.came <= to <= @now { "200" } else { "409 out_of_range" }
    :finished if not entry.came <= to <= entry.closed => "409 out_of_range"
    :finished => if to == entry.left { "409 unchanged" } else { "200" }
  }
}

// Plays the day again, as if the check-out had happened at that time.
fn Model.correct(edit self, at: Int, to: Int) {
  before = copy self
  if @entries[at].state is :in_use { @entries[at].closed = @now }
  @entries[at].state = :finished
  @entries[at].left = to
  for edit entry in @entries { (entry.billed, entry.overrun) = (0, 0) }
  (@now, @shared_minutes) = (9 * 60, 0)
  while @now < before.now { @tick() }

  for i, was in before.entries {
    change = (@entries[i].billed - was.billed, @entries[i].overrun - was.overrun)
    @added[was.grant] += max(change.0, 0)
    if was.state is :in_use and change.0 > 0 { @gains_in_use += 1 }
    if was.state is :finished and change != (0, 0) { @entries[i].adjustments.insert(0, change) }
  }
}

fn Entry.holds(self, minute: Int) -> Bool {
  @state is :booked | :in_use and @start <= minute < @end
}

fn Model.used(self, grant: Int) -> Int {
  @entries.filter(entry => entry.grant == grant).sum(entry => entry.billed)
}

fn Model.overrun(self, grant: Int) -> Int {
  @entries.filter(entry => entry.grant == grant).sum(entry => entry.overrun)
}

fn Model.reserved(self, grant: Int) -> Int {
  var total = 0
  for entry in @entries {
    for minute in @now..entry.end {
      if entry.grant == grant and entry.holds(minute) { total += 1 }
    }
  }

  total
}

fn Model.answer_to(self, new: Entry) -> Str {
  if @not_spending.has((new.person, new.grant)) { return "403 not_a_spender" }
  if @uncertified.has((new.person, new.instrument)) { return "403 not_certified" }
  if new.start < @now { return "409 in_the_past" }
  if @used(new.grant) + @reserved(new.grant) + new.end - new.start > @budget_hours[new.grant] * 60 {
    return "409 over_budget"
  }

  for minute in new.start..new.end {
    if @entries.any(entry => entry.instrument == new.instrument and entry.holds(minute)) {
      return "409 slot_taken"
    }
  }

  "201"
}

fn Model.cancel_where(edit self, is_affected: fn(Entry) -> Bool) {
  for edit entry in @entries {
    if entry.state is :booked and @now < entry.end and is_affected(entry) {
      entry.state = :canceled
    }
  }
}

// The server's side of each of the model's numbers. Ann holds both grants.
data Cast { people: List<User>, grants: List<Int>, instruments: List<Int>, modes: List<Int> }

fn Cast.new(lab: Lab) -> Cast {
  leica = new_instrument("Leica")
  sted = new_mode(leica, "STED")
  grants = first_budget_hours.map(hours => new_grant(lab.ann, hours))
  for user in [lab.ann, lab.bo] { user.certify(sted) }
  for grant in grants { lab.ann.allow(lab.bo, grant) }
  Cast {
    people: [lab.ann, lab.bo],
    grants,
    instruments: [lab.instrument, leica],
    modes: [lab.mode, sted],
  }
}

fn book(cast: Cast, edit model: Model, edit rng: random.Rng) -> Text {
  start = model.now + [-1, 0, 0, 1, 10, 20, 40][rng.below(7)]
  end = start + [1, 10, 20, 40][rng.below(4)]
  new = Entry { person: rng.below(2), grant: rng.below(2), instrument: rng.below(2), start, end }
  reply = cast.people[new.person].book(
    cast.modes[new.instrument],
    cast.grants[new.grant],
    time_of_day(start),
    time_of_day(end),
  )
  expect outcome(reply) == model.answer_to(new)
  if reply.status() == 201 {
    model.entries.push(Entry { ..new, path: scene.path_of(reply) })
  }

  outcome(reply)
}

type Action = check_in | check_out | cancel

fn act(cast: Cast, edit model: Model, at: Int, action: Action) {
  entry = copy model.entries[at]
  is_allowed = match action {
    :check_in => entry.state is :booked and entry.holds(model.now)
    :check_out => entry.state is :in_use
    :cancel => entry.state is :booked and model.now < entry.end
  }

  reply = cast.people[entry.person].client.post("{entry.path}/{action.name.replace("_", "-")}", "")
  expect reply.status() == if is_allowed { 200 } else { 409 }
  if not is_allowed { return }

  match action {
    :check_in => {
      model.entries[at].state = :in_use
      model.entries[at].came = model.now
      model.arrivals.push(at)
    }
    :check_out => {
      expect scene.bill_of(reply) == (entry.billed, entry.overrun)
      model.entries[at].state = :finished
      model.entries[at].left = model.now
      model.entries[at].closed = model.now
    }
    :cancel => model.entries[at].state = :canceled
  }
}

// Mostly picks a session that's recent or ran well over, and a time near or between its bounds.
fn correct(cast: Cast, edit model: Model, edit rng: random.Rng) -> Text {
  recent = rng.choice(model.arrivals.last_items(8)) else panic("someone has checked in")
  overran = rng.choice(model.arrivals.filter(at => model.entries[at].overrun > 20)) else recent
  at = [recent, recent, overran, overran, rng.below(model.entries.size)][rng.below(5)]
  entry = copy model.entries[at]
  first = max(entry.came, entry.start)
  last = max(first, if entry.state is :finished { entry.closed } else { model.now })
  between = first + rng.below(last - first + 1)
  to = [first - 1, first, between, between, between, last, last, last + 1][rng.below(8)]

  reply = scene.correct(entry.path, time_of_day(to))
  expect outcome(reply) == model.answer_to_correction(at, to)
  if reply.status() == 200 {
    model.correct(at, to)
    expect scene.bill_of(reply) == (model.entries[at].billed, model.entries[at].overrun)
    compare_grant(cast, model, rng.below(2))
  }

  outcome(reply)
}

// Compares every saved bill, and its adjustments.
fn compare_bills(cast: Cast, model: Model, grant: Int) {
  id = cast.grants[grant]
  adjustments = json.parse(admin().get("/grants/{id}/adjustments").body)
  for entry in model.entries.filter(entry => entry.grant == grant) {
    if entry.state is :finished {
      expect scene.saved_bill(entry.path) == (entry.billed, entry.overrun)
    }

    var changes = List<(Int, Int)>()
    for item in adjustments.at("items").items() {
      if "/bookings/{item.at("booking_id").int()}" != entry.path { continue }
      changes.push(
        (item.at("billed_minutes_change").int(), item.at("overrun_minutes_change").int())
      )
    }

    expect changes == entry.adjustments
  }
}

// Picks a figure near the lowest that could be allowed, or one with room to book. The lowest is
// what the grant has used and reserved less its overruns, or else its present budget if that's
// lower.
fn change_budget(cast: Cast, edit model: Model, edit rng: random.Rng) -> Text {
  grant = rng.below(2)
  committed = model.used(grant) + model.reserved(grant)
  within_slots = committed - model.overrun(grant)
  lowest = min((within_slots + 59) / 60, model.budget_hours[grant])
  below = max(lowest - 1, 0)
  hours = [below, below, lowest, committed / 60 + 2, committed / 60 + 3][rng.below(5)]

  reply = scene.set_budget(cast.grants[grant], hours)
  if hours >= lowest {
    expect outcome(reply) == "200"
    model.budget_hours[grant] = hours
  } else {
    expect outcome(reply) == "409 below_commitments"
    expect reply.text_at("error").ends_with("at least {lowest}.")
    if within_slots <= hours * 60 + model.added[grant] { model.cuts_into_gains += 1 }
  }

  compare_grant(cast, model, grant)
  outcome(reply)
}

// Gives back a right that's missing, or else takes one away.
fn change_rights(cast: Cast, edit model: Model, edit rng: random.Rng) {
  if model.uncertified.is_empty() and model.not_spending.is_empty() {
    (person, which) = (rng.below(2), rng.below(2))
    id = cast.people[person].id
    if rng.below(2) == 0 {
      _ = admin().delete("/people/{id}/certifications/{cast.modes[which]}")
      model.uncertified.add((person, which))
      model.cancel_where(entry => entry.person == person and entry.instrument == which)
    } else {
      _ = cast.people[0].client.delete("/grants/{cast.grants[which]}/spenders/{id}")
      model.not_spending.add((person, which))
      model.cancel_where(entry => entry.person == person and entry.grant == which)
    }

    return
  }

  for (person, which) in model.uncertified { cast.people[person].certify(cast.modes[which]) }
  for (person, which) in model.not_spending {
    cast.people[0].allow(cast.people[person], cast.grants[which])
  }

  model.uncertified = Set()
  model.not_spending = Set()
}

fn compare_grant(cast: Cast, model: Model, grant: Int) {
  (used, reserved, budget) =
    (model.used(grant), model.reserved(grant), model.budget_hours[grant] * 60)
  expect balance_of(cast.grants[grant]) == "{budget}/{used}/{reserved}/{budget - used - reserved}"

  report = json.parse(admin().get("/grants/{cast.grants[grant]}/usage").body)
  expect report.at("used_minutes").int() == used
  expect used + reserved - report.at("overrun_minutes").int() <= budget + model.added[grant]

  var expected = List<(Int, Int, Int, Int)>(), lines = List<(Int, Int, Int, Int)>()
  for person, user in cast.people {
    for instrument, id in cast.instruments {
      theirs = model.entries.filter(entry => {
        (entry.grant, entry.person, entry.instrument) == (grant, person, instrument)
          and entry.state is :in_use | :finished
      })

      if theirs.is_empty() { continue }
      expected.push(
        (user.id, id, theirs.sum(entry => entry.billed), theirs.sum(entry => entry.overrun))
      )
    }
  }

  for line in report.at("lines").items() {
    ids = (line.at("researcher_id").int(), line.at("instrument_id").int())
    lines.push((ids.0, ids.1, line.at("used_minutes").int(), line.at("overrun_minutes").int()))
  }

  expect lines == expected
}

// Plays one day, adds each answer to a booking, a correction or a change of budget to `answers`,
// and returns the model.
fn play(
  lab: Lab,
  seed: Int,
  corrects: Bool,
  edit answers: Set<Text>,
  changes_budgets: Bool = false,
) -> Model {
  cast = Cast(lab)
  var model = Model {}, rng = random.new(u64(seed))
  while model.now < 19 * 60 {
    for _ in 0..rng.below(3) { answers.add(book(cast, edit model, edit rng)) }
    if rng.below(8) == 0 { change_rights(cast, edit model, edit rng) }

    // Mostly people arrive and leave, but each also tries what may be refused.
    for at in 0..model.entries.size {
      entry = copy model.entries[at]
      is_forgetful = corrects and at % 3 == 0
      if entry.state is :booked and entry.holds(model.now) and rng.below(3) > 0 {
        act(cast, edit model, at, :check_in)
      } else if entry.state is :in_use and rng.below(if is_forgetful { 30 } else { 4 }) == 0 {
        act(cast, edit model, at, :check_out)
      } else if model.now < entry.end + 20 and rng.below(8) == 0 {
        act(cast, edit model, at, Action.all[rng.below(3)])
      }
    }

    if corrects and not model.arrivals.is_empty() and rng.below(2) == 0 {
      answers.add(correct(cast, edit model, edit rng))
    }

    if changes_budgets and rng.below(3) == 0 {
      answers.add(change_budget(cast, edit model, edit rng))
    }

    for _ in 0..[0, 1, 9, 10, 20][rng.below(5)] { model.tick() }
    set_clock(time_of_day(model.now))
    compare_grant(cast, model, rng.below(2))
  }

  for grant in 0..2 { compare_bills(cast, model, grant) }

  model
}

test "the server agrees with a model that bills minute by minute" {
  set_time_limit(5m)
  var answers = Set<Text>(), shared_minutes = 0
  for seed in 0..8 {
    with_lab(
      lab => shared_minutes += play(
        lab,
        seed,
        corrects: false,
        answers: edit answers,
      ).shared_minutes
    )
  }

  // The runs met every answer to a booking, and plenty of handovers.
  expect answers.size == 6 and shared_minutes > 300
}

test "the server agrees with the model while staff correct check-outs" {
  set_time_limit(5m)
  var answers = Set<Text>(), adjusted_by_another = 0, gains_in_use = 0
  for seed in 0..12 {
    with_lab(lab => {
      gains_in_use += play(lab, seed, corrects: true, answers: edit answers).gains_in_use
      adjusted_by_another += test_db.rows("""
        select 1 from adjustment join correction on correction.id = correction_id
        where adjustment.booking_id <> correction.booking_id
        """).size
    })
  }

  // The runs met every answer to a correction too, and plenty that changed someone else's bill.
  expect answers.size == 12 and adjusted_by_another > 30 and gains_in_use > 10
}

test "the server agrees with the model while staff change budgets too" {
  set_time_limit(5m)
  var answers = Set<Text>(), cuts_into_gains = 0
  for seed in 0..8 {
    with_lab(lab => {
      model = play(lab, seed, corrects: true, answers: edit answers, changes_budgets: true)
      cuts_into_gains += model.cuts_into_gains
    })
  }

  expect answers.has("409 below_commitments") and cuts_into_gains > 5
}
