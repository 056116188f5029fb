// Leads' decisions.
import keys { KeyChecks }
import random
import sql
import tasks
import server/db
import server/scenarios { TestClient }
import server/test_db
import /src/main { after_upgrade }
import /src/rules/verdicts { Verdict }
import ./helpers/banks {
  give_trio_pro, trio, trio_forge, with_bank, with_one_seat, with_ten_seats, with_trio,
}
import ./helpers/callers { add_buyer, add_lead, admin }
import ./helpers/replies {
  actions, decided, keep, listed, order, release_idle, reported, to_basic, to_plus, total_saving,
}
import ./helpers/requests {
  answer, decide, last_quarter, leave, load, load_contract, load_seats, load_use, offer_path,
  open_review, person, seat, seats_at, send, send_answers, set_offer, used, winter,
}
import ./helpers/tools { offer_at, quill }

with scenarios
with Keys, KeyChecks = callers.test_keys()

// ## Answering

test "a lead confirms, contests and changes their mind, in one review only" {
  with_bank(() => {
    lead = add_lead("cards")
    answers = [answer("ann", to_basic, "confirmed"), answer("bo", release_idle, "contested")]
    decide(lead, answers)
    expect decided() == ["ann confirmed", "bo contested"]

    decide(lead, [answer("bo", release_idle, "confirmed")])
    expect decided() == ["ann confirmed", "bo confirmed"]

    next = open_review(winter)
    expect decided(next.int_at("id")) == []
  })
}

test "one bad answer refuses the whole batch" {
  with_bank(() => {
    (lead, good) = (add_lead("cards"), answer("ann", to_basic, "confirmed"))
    no_reason = answer("bo", release_idle, "confirmed").replace("confirmed", "contested")
    expect send_answers(lead, [good, no_reason]).status() == 400

    load_use("forge", [used("bo", "debug")])
    unchanged = send_answers(lead, [good, answer("bo", keep, "confirmed")])
    expect unchanged.text_at("code") == "nothing_to_decide"
    expect decided() == []
  })
}

test "when two leads answer at once as leave is loaded, the leave wins and one answer stands" {
  with_bank(() => {
    (leads, said) = ([add_lead("cards"), add_lead("cards")], ["confirmed", "contested"])
    statuses = tasks.map_index(4, at => match at {
      0 | 1 => send_answers(leads[at], [answer("ann", to_basic, said[at])]).status()
      2 => send("/leave", [leave("bo", "2027-01-01", none)]).status()
      else => send_answers(leads[0], [answer("bo", release_idle, "confirmed")]).status()
    })

    expect statuses[..3] == [204, 204, 204] and statuses[3] is 204 | 409
    expect decided() == ["ann confirmed"] or decided() == ["ann contested"]
    expect actions(leads[0]) == ["ann forge change_tier", "bo forge protected"]
  })
}

// ## Who may decide

test "only a person's own lead decides for them" {
  with_bank(() => {
    (answers, rates) = ([answer("ann", to_basic, "confirmed")], add_lead("rates"))
    expect send_answers(rates, answers).status() == 404
    for client in [admin(), add_buyer()] { expect send_answers(client, answers).status() == 403 }

    load("/people", [person("ann", "markets", "rates")])
    expect send_answers(add_lead("cards"), answers).status() == 404
    expect decided() == []
    decide(rates, answers)
  })
}

test "whatever another team's lead answers, it's as if the person didn't exist" {
  with_bank(() => {
    load("/people", [person("fay", "markets", "rates")])
    load_seats("quill", [seat("cy", "standard"), seat("fay", "standard")])
    load_use("quill", [used("fay", "debug")])

    (cards, rates, buyer) = (add_lead("cards"), add_lead("rates"), add_buyer())
    cases: List<(Text, Text, Text, Text, Int)> = [
      ("ann", "forge", "pro", to_basic, 204),
      ("bo", "forge", "pro", release_idle, 204),
      ("cy", "forge", "basic", `{"action":"release_duplicate","covered_by":"quill"}`, 204),
      ("cy", "quill", "standard", keep, 409),
      ("ed", "forge", "pro", `{"action":"protected","reason":"on_leave"}`, 409),
      ("fay", "quill", "standard", `{"action":"no_covering_tier"}`, 409),
    ]

    for (id, contract_id, tier, suggestion, own_status) in cases {
      (own, other) = if id is "ann" | "bo" { (cards, rates) } else { (rates, cards) }
      real = answer(id, suggestion, "confirmed", tier, contract_id: contract_id)
      made_up = answer("nobody", suggestion, "confirmed", tier, contract_id: contract_id)
      before = test_db.rows("select * from decision")

      refusal = send_answers(other, [real])
      expect refusal.status() == 404 and refusal.body == send_answers(other, [made_up]).body
      for client in [admin(), buyer] { expect send_answers(client, [real]).status() == 403 }
      expect test_db.rows("select * from decision") == before
      expect send_answers(own, [real]).status() == own_status
    }
  })
}

fn commits(statement: sql.Statement) -> Bool {
  db.transaction(tx => tx.execute(statement)) catch e {
    expect "{e}".contains("by_own_lead")
    return false
  }

  true
}

test "the database itself refuses a decision by anyone but the person's lead" {
  with_bank(() => {
    (cards, _) = (add_lead("cards"), add_lead("rates"))
    decide(cards, [answer("ann", to_basic, "contested")])

    with db.Pool = db.new_pool(), db.Db = test_db.of_scene() {
      // These are the administrator, the other team's lead and their own.
      for (account_id, is_allowed) in [(1, false), (3, false), (2, true)] {
        expect commits("update decision set decided_by = {account_id}") == is_allowed
        expect commits("""
          insert into decision select review_id, 'bo', contract_id, tier, suggestion, verdict,
            reason, {account_id}, decided_at
          from decision
          """)
          == is_allowed
      }
    }

    load("/people", [person("ann", "markets", "rates")])
    expect decided() == ["ann contested", "bo contested"]
  })
}

test "when someone changes team as their old lead answers, it's saved only if it's accepted" {
  with_bank(() => {
    lead = add_lead("cards")
    statuses = simulate(only: [], () => tasks.map_index(2, at => match at {
      0 => send("/people", [person("ann", "markets", "rates")]).status()
      else => send_answers(lead, [answer("ann", to_basic, "confirmed")]).status()
    }))

    expect statuses[0] == 204 and statuses[1] is 204 | 404
    expect decided().has("ann confirmed") == (statuses[1] == 204)
  })
}

// ## When a confirmation counts

test "a decision lapses if the suggestion or the tier changes, and not if they're loaded again" {
  with_bank(() => {
    (lead, answers) = (add_lead("cards"), [answer("bo", release_idle, "confirmed")])
    decide(lead, answers)
    load_seats("forge", [seat("bo", "basic")])
    expect decided() == []
    expect send_answers(lead, answers).text_at("code") == "suggestion_changed"
    load_seats("forge", [seat("bo", "pro")])
    expect decided() == ["bo confirmed"]

    load_use("forge", [used("bo", "edit")])
    expect decided() == []
    expect send_answers(lead, answers).text_at("code") == "suggestion_changed"
  })
}

test "a confirmation doesn't count while an offer changes the suggestion" {
  with_ten_seats(() => {
    load_use("forge", [used("ann", "edit")])
    decide(add_lead("cards"), [answer("ann", to_basic, "confirmed")])
    set_offer("forge", offer_at([("basic", 260), ("pro", 250)]))
    expect listed("ann", "forge", "suggestion") == keep and decided() == []
    expect order("forge") == "basic 0+0, pro 9+1: 2000.00" and reported("forge", "saving") == "0.00"

    expect admin().delete(offer_path).status() == 204
    expect listed("ann", "forge", "suggestion") == to_basic and decided() == ["ann confirmed"]
    expect order("forge") == "basic 1+1, pro 8+0: 1760.00"
      and reported("forge", "saving") == "240.00"
  })
}

// ## Contested releases

test "a contested release stays contested when the seat's tier changes, until it's confirmed" {
  with_one_seat(() => {
    lead = add_lead("cards")
    load_use("forge", [used("bob", "edit")])
    decide(lead, [answer("ann", release_idle, "contested", reason: "on call")])
    load_seats("forge", [seat("ann", "basic")])
    expect listed("ann", "forge", "suggestion") == release_idle and decided() == ["ann contested"]
    expect listed("ann", "forge", "decision.reason") == `"on call"`
    expect reported("forge", "changes") == `{"pending":0,"confirmed":0,"contested":1}`
    expect reported("forge", "saving") == "150.00"
    expect decided(open_review(last_quarter).int_at("id")) == []

    decide(lead, [answer("ann", release_idle, "confirmed", "basic")])
    expect reported("forge", "saving") == "250.00"
  })
}

test "a confirmed release is pending at another tier, and gives way to a later contest" {
  with_one_seat(() => {
    lead = add_lead("cards")
    load_use("forge", [used("bob", "edit")])
    decide(lead, [answer("ann", release_idle, "confirmed")])
    load_seats("forge", [seat("ann", "basic")])
    expect reported("forge", "changes") == `{"pending":1,"confirmed":0,"contested":0}`

    decide(lead, [answer("ann", release_idle, "contested", "basic")])
    load_seats("forge", [seat("ann", "pro")])
    expect decided() == ["ann contested"]

    decide(lead, [answer("ann", release_idle, "confirmed")])
    expect decided() == ["ann confirmed"]
    load_seats("forge", [seat("ann", "basic")])
    expect decided() == ["ann contested"]
  })
}

// Each of three people has both answers, from the lead of a team that they've since left. Ann's
// contest came last, Bob's came first, and Cy's was at the same moment.
const unnumbered_answers: Sql = """
  insert into account (name, role, team) values ('Lee', 'lead', 'cards');
  insert into contract values ('forge', 'Forge', 'editor', '2027-06-30', 0, 0);
  insert into tier values ('forge', 'team', 100, 3, array['edit']);
  insert into person select id, id, 'retail', 'cards', '2020-01-01'
    from unnest(array['ann', 'bob', 'cy']) id;
  insert into seat select 'forge', id, 'team' from person;
  insert into review (first_day, last_day, starter_days) values ('2026-10-01', '2026-12-31', 90);
  insert into decision
    select 1, id, 'forge', tier, jsonb_build_object('action', 'release_idle'), verdict, 'Why', 2,
      date '2027-01-01' + day
    from (values
      ('ann', 'basic', 'contested', 2), ('ann', 'pro', 'confirmed', 1),
      ('bob', 'basic', 'confirmed', 2), ('bob', 'pro', 'contested', 1),
      ('cy', 'basic', 'contested', 1), ('cy', 'pro', 'confirmed', 1)
    ) answer (id, tier, verdict, day);
  update person set team = 'rates';
  insert into person values ('di', 'di', 'retail', 'cards', '2020-01-01');
  insert into usage values ('forge', 'di', '2026-12-01', 'edit')
  """

test "answers that were saved with no number go by their times, and a new one follows them" {
  after_upgrade(:before_answer_numbers, unnumbered_answers, () => {
    expect decided() == ["ann contested", "cy contested"]
    decide(add_lead("rates"), [answer("ann", release_idle, "confirmed", "team")])
    expect decided() == ["ann confirmed", "cy contested"]
  })
}

// ## Contested changes of tier

const one_contested: Str = `{"pending":0,"confirmed":0,"contested":1}`

// Ann's lead has contested moving her from pro to basic. Bob and Cy need pro.
fn with_contested_move(scene: fn(TestClient)) {
  with_trio(() => {
    give_trio_pro(debugging: ["bob", "cy"])
    load_use("forge", [used("ann", "edit", "2026-12-02")])
    lead = add_lead("cards")
    decide(lead, [answer("ann", to_basic, "contested", reason: "on call")])
    scene(lead)
  })
}

fn make_plus_cheapest() {
  set_offer("forge", offer_at([("basic", 130), ("plus", 120), ("pro", 250)]))
}

fn make_ann_idle() {
  expect admin().delete("/contracts/forge/usage/2026-12-02").status() == 204
}

test "a contested change of tier applies to another tier, until a change is confirmed" {
  with_contested_move(lead => {
    make_plus_cheapest()
    expect listed("ann", "forge", "suggestion") == to_plus and decided() == ["ann contested"]
    expect listed("ann", "forge", "decision.reason") == `"on call"`
    expect reported("forge", "changes") == one_contested and total_saving() == "0.00"

    decide(lead, [answer("ann", to_plus, "confirmed")])
    expect total_saving() == "130.00" and total_saving(counting: :confirmed) == "130.00"

    expect admin().delete(offer_path).status() == 204
    expect listed("ann", "forge", "suggestion") == to_basic and decided() == ["ann contested"]
    expect total_saving() == "0.00"
  })
}

test "a contested change of tier applies to a release, in that review and at that tier" {
  with_contested_move(_ => {
    make_ann_idle()
    expect listed("ann", "forge", "suggestion") == release_idle and decided() == ["ann contested"]
    expect listed("ann", "forge", "decision.reason") == `"on call"` and total_saving() == "0.00"

    expect open_review(last_quarter).int_at("id") == 2
    expect decided(2) == [] and total_saving(2) == "250.00"

    load_seats("forge", [seat("ann", "plus"), seat("bob", "pro"), seat("cy", "pro")])
    expect decided() == [] and total_saving() == "250.00"
  })
}

test "a contested change of tier that a confirmation ended stays ended if that's taken back" {
  with_contested_move(lead => {
    make_ann_idle()
    decide(lead, [answer("ann", release_idle, "confirmed")])
    decide(lead, [answer("ann", release_idle, "contested", reason: "back soon")])
    expect listed("ann", "forge", "decision.reason") == `"back soon"` and total_saving() == "0.00"

    load_use("forge", [used("ann", "edit")])
    make_plus_cheapest()
    expect decided() == [] and total_saving() == "130.00"
  })
}

test "a confirmation at another tier doesn't end a contested change of tier" {
  with_contested_move(lead => {
    load_seats("forge", [seat("ann", "plus")] + seats_at("pro", ["bob", "cy"]))
    expect listed("ann", "forge", "suggestion") == to_basic and decided() == []
    decide(lead, [answer("ann", to_basic, "confirmed", "plus")])
    expect total_saving() == "150.00"

    load_seats("forge", seats_at("pro", trio))
    expect listed("ann", "forge", "suggestion") == to_basic and decided() == ["ann contested"]
    expect total_saving() == "0.00"
  })
}

// ## A model of which answer applies

// Where Ann's work is done, which decides what's suggested for her Forge seat.
type Work = nowhere | in_forge | also_in_chisel | also_in_drill

// Her seat changes, and then her lead may answer. Each copy of the server has its own clock.
data Turn {
  is_pro: Bool,
  work: Work,
  is_plus_cheapest: Bool,
  verdict: Verdict?,
  is_clock_behind: Bool,
}

fn draw_turn(edit rng: random.Rng) -> Turn {
  Turn {
    is_pro: rng.below(2) == 0,
    work: Work.all[rng.below(Work.all.size)],
    is_plus_cheapest: rng.below(2) == 0,
    verdict: Verdict.all.get(rng.below(3)),
    is_clock_behind: rng.below(2) == 0,
  }
}

fn Turn.set_up(self) {
  load_seats("forge", [seat("ann", @tier())])
  set_offer("forge", offer_at([
    ("basic", if @is_plus_cheapest { 130 } else { 100 }),
    ("plus", 120),
    ("pro", 250),
  ]))
  load_use("forge", [used("ann", "edit")])
  if @work == :nowhere {
    expect admin().delete("/contracts/forge/usage/2026-12-01").status() == 204
  }

  for (id, work) in [("chisel", Work.also_in_chisel), ("drill", Work.also_in_drill)] {
    seats: List<Text> = if @work == work { [seat("ann", "standard")] } else { [] }
    load_seats(id, seats)
  }

  if @is_clock_behind { scenarios.move_clock(-1m) }
}

fn Turn.tier(self) -> Str {
  if @is_pro { "pro" } else { "basic" }
}

fn Turn.is_release(self) -> Bool { @work != :in_forge }

fn Turn.is_change(self) -> Bool { @is_release() or @is_pro or @is_plus_cheapest }

// The position of the answer that applies at this turn, among all that were ever given.
fn Turn.answer_in(self, answered: [Turn]) -> Size? {
  if not @is_change() { return none }
  var release_contest: Size? = none, tier_contest: Size? = none, same: Size? = none
  for at, earlier in answered {
    contest: Size? = if earlier.verdict == :contested { at } else { none }
    if earlier.is_release() { release_contest = contest }
    if earlier.is_pro != @is_pro { continue }
    if contest is none or not earlier.is_release() { tier_contest = contest }
    if earlier.work == @work and (@is_release() or earlier.is_plus_cheapest == @is_plus_cheapest) {
      same = at
    }
  }

  if @is_release() and release_contest is not none { return release_contest }
  tier_contest else same
}

test "whatever becomes of a seat, the list and the report follow the answer that applies" (
  seed: u64,
) {
  set_time_limit(5m)
  with_one_seat(() => {
    lead = add_lead("cards")
    load_contract("forge", trio_forge)
    load_use("forge", [used("bob", "edit", "2026-11-01")])
    for id in ["chisel", "drill"] {
      load_contract(id, quill)
      load_use(id, [used("ann", "spell")])
    }

    // An answer's reason is its position here.
    var answered = List<Turn>(), rng = random.new(seed)
    for _ in 0..24 {
      turn = draw_turn(edit rng)
      turn.set_up()
      is_release = turn.is_release()
      if turn.verdict is some(verdict) and turn.is_change() {
        suggestion = listed("ann", "forge", "suggestion")
        decide(lead, [answer("ann", suggestion, verdict.name, turn.tier(), "{answered.size}")])
        answered.push(turn)
      }

      applies = turn.answer_in(answered)
      seats =
        replies.holders(admin()).first_where(holder => holder.person.id == "ann")?.seats else []
      shown = seats.first_where(each => each.contract_id == "forge") else panic("Ann holds Forge")
      expect shown.decision?.reason == applies.map(at => "{at}")

      is_left_out = applies is some(at) and answered[at].verdict == :contested
      expect reported("forge", "changes.contested") == if is_left_out { "1" } else { "0" }
      expect reported("forge", "new_price.seats")
        == if is_release and not is_left_out { "0" } else { "1" }
    }
  })
}
