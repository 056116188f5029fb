// People, and their leave.
import json
import keys { KeyChecks }
import sql
import server/scenarios
import /src/main { after_upgrade, with_server }
import ./helpers/banks { give_trio_pro, with_bank, with_trio }
import ./helpers/callers { add_lead, admin }
import ./helpers/replies { decided, release_idle, total_saving }
import ./helpers/requests {
  Window, answer, decide, last_quarter, leave, load, load_seats, open_review, person, seat, send,
  send_answers,
}

with scenarios
with Keys, KeyChecks = callers.test_keys()

// ## Loading

test "loading a person again updates them, and a batch that names one twice is refused" {
  with_server(() => {
    load("/people", [person("ann", "retail", "cards")])
    load("/people", [person("ann", "markets", "rates")])
    load("/people", [])
    twice = send("/people", [person("bo", "retail", "cards"), person("bo", "markets", "rates")])
    expect twice.status() == 400 and twice.text_at("field") == "items[1]"

    listing = admin().get("/people")
    expect listing.int_at("items.size") == 1 and listing.text_at("items.0.team") == "rates"
  })
}

test "leave is loaded, given an end and deleted" {
  with_server(() => {
    load("/people", [person("ann", "retail", "cards")])
    load("/leave", [leave("ann", "2027-01-04", none)])
    load("/leave", [leave("ann", "2027-01-04", "2027-01-04")])
    expect send("/leave", [leave("ann", "2027-01-04", "2027-01-03")]).status() == 400
    expect send("/leave", [leave("nobody", "2027-01-04", none)]).status() == 400
    expect admin().get("/leave").text_at("items.0.last_day") == "2027-01-04"

    expect admin().delete("/leave/ann/2027-01-04").status() == 204
    expect admin().get("/leave").int_at("items.size") == 0
  })
}

test "leave replaces the record with the same first day, even if it's shorter" {
  (long, short) =
    (leave("ann", "2026-11-02", "2026-11-30"), leave("ann", "2026-11-02", "2026-11-06"))
  with_trio(Window { ..last_quarter, leave_days: 20 }, () => {
    give_trio_pro(debugging: ["bob", "cy"])
    load("/leave", [long])
    expect outcomes() == ["on_leave", "keep", "keep"] and total_saving() == "0.00"

    load("/leave", [short])
    expect outcomes() == ["release_idle", "keep", "keep"] and total_saving() == "250.00"
    expect send("/leave", [long, short]).status() == 400
  })
}

// ## Which leave protects a seat

test "a new seat or leave protects someone, even if it's loaded after the review opened" {
  with_bank(() => {
    reason = "items.1.seats.0.suggestion.reason"
    load_seats("forge", [seat("bo", "pro", "2027-02-20")])
    expect admin().get("/reviews/1/people").text_at(reason) == "new_seat"

    load("/leave", [leave("bo", "2027-03-01", "2027-09-01")])
    expect admin().get("/reviews/1/people").text_at(reason) == "on_leave"
  })
}

// Today is 2027-01-08, and the review's `leave_days` is 20. Only Cy used their seat.
fn with_two_unused_seats(scene: fn()) {
  with_trio(Window { ..last_quarter, leave_days: 20 }, () => {
    scenarios.move_clock(scenarios.day * -52)
    give_trio_pro(debugging: ["cy"])
    scene()
  })
}

// For each person's first seat, the reason that it's protected, or else its action.
fn outcomes(review_id: Int = 1) -> List<Text> {
  listing = json.parse(admin().get("/reviews/{review_id}/people").body)
  listing.at("items").items().map(holder => {
    suggestion = holder.at("seats").item(0).at("suggestion")
    suggestion.at("reason").opt_text() else suggestion.at("action").text()
  })
}

fn load_holiday_and_long_leave() {
  load("/leave", [
    leave("ann", "2026-11-02", "2026-11-06"),
    leave("bob", "2026-10-05", "2026-11-30"),
  ])
}

test "each review has its own leave_days, which is 1 unless it's given" {
  with_two_unused_seats(() => {
    load_holiday_and_long_leave()
    expect outcomes() == ["release_idle", "on_leave", "keep"] and total_saving() == "250.00"

    expect open_review(last_quarter).int_at("window.leave_days") == 1
    expect outcomes(2) == ["on_leave", "on_leave", "keep"] and total_saving(2) == "0.00"
    expect total_saving(1) == "250.00"

    most = Int.max_value()
    expect open_review(Window { ..last_quarter, leave_days: most }).int_at("window.leave_days")
      == most
    expect outcomes(3) == ["release_idle", "release_idle", "keep"]

    listing = admin().get("/reviews")
    expect [0, 1, 2].map(at => listing.int_at("items.{at}.window.leave_days")) == [most, 1, 20]
  })
}

test "leave_days has to be a whole number of at least 1" {
  with_server(() => {
    for leave_days in ["0", "-1", "2.5", "null", "true", `"20"`] {
      body = `{"first_day":"2026-10-01","last_day":"2026-12-31","leave_days":` + leave_days + "}"
      expect admin().post("/reviews", body).status() == 400
    }

    expect admin().get("/reviews").int_at("items.size") == 0
    expect open_review(Window { ..last_quarter, leave_days: 1 }).status() == 201
  })
}

test "exactly leave_days of leave protect a seat, and a day less doesn't" {
  with_two_unused_seats(() => {
    load("/leave", [
      leave("ann", "2026-11-02", "2026-11-21"),
      leave("bob", "2026-11-02", "2026-11-20"),
    ])
    expect outcomes() == ["on_leave", "release_idle", "keep"]
  })
}

test "separate spells of leave add up, and a day in two of them counts once" {
  with_two_unused_seats(() => {
    load("/leave", [
      leave("ann", "2026-10-05", "2026-10-14"),
      leave("ann", "2026-12-07", "2026-12-16"),
      leave("bob", "2026-11-02", "2026-11-13"),
      leave("bob", "2026-11-09", "2026-11-20"),
    ])

    expect outcomes() == ["on_leave", "release_idle", "keep"]
  })
}

test "leave before the window doesn't count, and leave since it does" {
  with_two_unused_seats(() => {
    load("/leave", [
      leave("ann", "2026-06-01", "2026-10-19"),
      leave("bob", "2026-12-17", "2027-01-05"),
    ])
    expect outcomes() == ["release_idle", "on_leave", "keep"]
  })
}

test "with too little leave, another reason still protects a seat" {
  with_two_unused_seats(() => {
    load("/leave", ["ann", "bob"].map(id => leave(id, "2026-11-02", "2026-11-06")))
    load("/people", [person("ann", "retail", "cards", started_on: "2026-10-15")])
    seats = [seat("ann", "pro"), seat("bob", "pro", "2026-10-15"), seat("cy", "pro")]
    load_seats("forge", seats)
    expect outcomes() == ["new_starter", "new_seat", "keep"] and total_saving() == "0.00"
  })
}

test "a confirmed release lapses when more leave is loaded, until that's taken back" {
  with_two_unused_seats(() => {
    load_holiday_and_long_leave()
    (lead, answers) = (add_lead("cards"), [answer("ann", release_idle, "confirmed")])
    decide(lead, answers)
    expect total_saving(counting: :confirmed) == "250.00"

    load("/leave", [leave("ann", "2026-12-07", "2026-12-21")])
    expect outcomes() == ["on_leave", "on_leave", "keep"] and decided() == []
    expect total_saving() == "0.00" and total_saving(counting: :confirmed) == "0.00"
    expect send_answers(lead, answers).status() == 409

    expect admin().delete("/leave/ann/2026-12-07").status() == 204
    expect decided() == ["ann confirmed"]
    expect total_saving() == "250.00" and total_saving(counting: :confirmed) == "250.00"
  })
}

test "nobody is idle while they're on leave, however little they've had" {
  with_two_unused_seats(() => {
    load("/leave", [leave("ann", "2027-01-08", "2027-01-08"), leave("bob", "2027-01-09", none)])
    expect outcomes() == ["on_leave", "release_idle", "keep"]

    scenarios.move_clock(scenarios.day)
    expect outcomes() == ["release_idle", "on_leave", "keep"]
  })
}

const review_with_one_day_off: Sql = """
  insert into contract values ('forge', 'Forge', 'editor', '2027-06-30', 0, 0);
  insert into tier values ('forge', 'pro', 250, 3, array['edit']);
  insert into person select id, id, 'retail', 'cards', '2020-01-01'
    from unnest(array['ann', 'bob', 'cy']) id;
  insert into seat select 'forge', id, 'pro' from person;
  insert into usage values ('forge', 'cy', '2026-12-01', 'edit');
  insert into leave values ('ann', '2026-11-02', '2026-11-02');
  insert into review (first_day, last_day, starter_days) values ('2026-10-01', '2026-12-31', 90)
  """

test "one day of leave protects a seat in a review that an earlier build opened" {
  after_upgrade(:before_leave_days, review_with_one_day_off, () => {
    expect admin().get("/reviews").int_at("items.0.window.leave_days") == 1
    expect outcomes() == ["on_leave", "release_idle", "keep"] and total_saving() == "250.00"
  })
}
