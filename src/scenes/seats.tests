// Each contract's list of seats.
import keys { KeyChecks }
import random
import sql
import tasks
import server/scenarios
import /src/main { after_upgrade }
import /src/rules/verdicts { Counting }
import ./helpers/banks { give_trio_pro, trio, trio_forge, with_ann_and_bo, with_trio }
import ./helpers/callers { admin }
import ./helpers/replies { by_department, listed, order, release_idle, reported, total_saving }
import ./helpers/requests {
  load_contract, load_seats, load_use, seat, seats_at, send_contract, send_seats, set_offer, used,
}
import ./helpers/tools {
  Contract, Discount, Offer, Tier, anvil, basic, forge, offer_at, plus, pro, quill,
}

with scenarios
with Keys, KeyChecks = callers.test_keys()

// ## Loading

test "a list of seats replaces the last one, unless it has a mistake" {
  with_ann_and_bo(() => {
    load_seats("forge", [seat("ann", "pro"), seat("bo", "pro")])
    load_seats("forge", [seat("bo", "basic")])

    expect send_seats("forge", [seat("ann", "pro"), seat("ann", "basic")]).status() == 400
    expect send_seats("forge", [seat("ann", "standard")]).status() == 400
    expect send_seats("forge", [seat("nobody", "pro")]).status() == 400
    expect send_seats("nothing", []).status() == 404
    expect admin().get("/contracts/forge/seats").json_at("items")
      == `[{"person_id":"bo","tier":"basic"}]`
  })
}

test "a list of seats replaces the days that they were assigned on too" {
  with_trio(() => {
    give_trio_pro(debugging: ["bob", "cy"])
    load_seats("forge", [seat("ann", "pro", "2026-12-20")] + seats_at("pro", ["bob", "cy"]))
    expect listed("ann", "forge", "suggestion.reason") == `"new_seat"` and total_saving() == "0.00"

    load_seats("forge", seats_at("pro", trio))
    expect listed("ann", "forge", "suggestion") == release_idle and total_saving() == "250.00"
  })
}

test "a tier that someone holds can't be removed" {
  with_ann_and_bo(() => {
    load_seats("forge", [seat("ann", "pro")])
    load_contract("forge", forge([Tier { ..basic(seats: 2), name: "lite" }, pro(seats: 4)]))
    expect send_contract("forge", quill).text_at("code") == "tier_held"
    expect admin().delete("/contracts/forge").text_at("code") == "tier_held"
  })
}

test "whatever fails while seats are replaced, the list is the old one or the new one" {
  set_time_limit(5m)
  with_ann_and_bo(() => {
    (before, after) = ([seat("ann", "pro")], [seat("ann", "basic"), seat("bo", "pro")])
    load_seats("forge", before)

    reply = simulate(() => send_seats("forge", after))
    saved = admin().get("/contracts/forge/seats").json_at("items")
    expect saved == `[{"person_id":"ann","tier":"basic"},{"person_id":"bo","tier":"pro"}]`
      or (saved == `[{"person_id":"ann","tier":"pro"}]` and reply.end is not :status(204))
  })
}

// ## Contracts with no list

test "a contract saves no seat until its list is loaded, and again once it's been deleted" {
  with_trio(() => {
    load_use("forge", trio.map(id => used(id, "debug")))
    expect order("forge") == "basic 0+0, plus 0+0, pro 3+0: 750.00"
    expect total_saving() == "0.00" and total_saving(counting: :confirmed) == "0.00"
    expect reported("forge", "has_seat_list") == "false"

    load_seats("forge", seats_at("pro", ["ann", "bob"]))
    expect reported("forge", "has_seat_list") == "true" and total_saving() == "250.00"

    load_seats("forge", [])
    load_contract("forge", trio_forge)
    expect reported("forge", "has_seat_list") == "true" and total_saving() == "750.00"

    expect admin().delete("/contracts/forge").status() == 204
    load_contract("forge", trio_forge)
    expect reported("forge", "has_seat_list") == "false" and total_saving() == "0.00"
  })
}

test "with no list, an offer and spare seats apply to the seats that are paid for" {
  with_trio(() => {
    set_offer("forge", Offer {
      ..offer_at([("basic", 100), ("plus", 120), ("pro", 300)]),
      discounts: [Discount { from_seats: 4, percent: 30 }],
    })

    expect order("forge") == "basic 0+1, plus 0+0, pro 3+0: 700.00"
    expect reported("forge", "vendor_increase") == "150.00"
    expect total_saving() == "50.00" and by_department() == "none 50.00"
  })
}

test "with no list, an offer's minimum applies to the seats that are paid for" {
  with_trio(() => {
    todays_prices = offer_at([("basic", 100), ("plus", 120), ("pro", 250)]).tiers
    set_offer("forge", Offer { tiers: todays_prices, minimum_seats: 5 })
    expect order("forge") == "basic 0+0, plus 0+0, pro 3+0: 950.00"
    expect reported("forge", "new_price.billed_seats") == "5"
    expect reported("forge", "vendor_increase") == "200.00"
    expect total_saving() == "-200.00" and by_department() == "none -200.00"
  })
}

test "when an empty list is loaded as its contract is deleted, the list doesn't come back" {
  with_trio(() => {
    statuses = simulate(only: [], () => tasks.map_index(2, at => match at {
      0 => admin().delete("/contracts/forge").status()
      else => send_seats("forge", []).status()
    }))

    expect statuses == [204, 204] or statuses == [204, 404]
    load_contract("forge", trio_forge)
    expect reported("forge", "has_seat_list") == "false" and total_saving() == "0.00"
  })
}

type Event =
  | load_terms
  | delete_and_load
  | list_nobody
  | list_ann
  | refused_list
  | list_elsewhere
  | use
  | new_offer

// Forge, with so many seats in each of its lower tiers and in pro.
fn paying_for(seats: (Int, Int)) -> Contract {
  forge([basic(seats.0), plus(seats.0), pro(seats.1)])
}

test "whatever else is loaded, the seats that are paid for are ordered until there's a list" (
  seed: u64,
) {
  set_time_limit(5m)
  with_trio(() => {
    load_contract("anvil", anvil)

    // Ann always needs pro. `holders` is none while Forge has no list.
    load_use("forge", [used("ann", "debug")])
    var holders: Int? = none, paid = (0, 3), rng = random.new(seed)
    for _ in 0..16 {
      match Event.all[rng.below(Event.all.size)] {
        :load_terms => {
          paid = (rng.below(3), rng.below(5))
          load_contract("forge", paying_for(paid))
        }
        :delete_and_load => {
          status = admin().delete("/contracts/forge").status()
          expect status == if holders == 1 { 409 } else { 204 }
          if status == 204 { holders = none }
          load_contract("forge", paying_for(paid))
        }
        :list_nobody => {
          load_seats("forge", [])
          holders = 0
        }
        :list_ann => {
          load_seats("forge", seats_at("pro", ["ann"]))
          holders = 1
        }
        :refused_list => expect send_seats("forge", [seat("ann", "gold")]).status() == 400
        :list_elsewhere => load_seats("anvil", [])
        :use => load_use("forge", [used("bob", "edit")])
        :new_offer => set_offer("forge", offer_at([
          ("basic", F64(rng.below(300))),
          ("plus", F64(rng.below(300))),
          ("pro", F64(rng.below(300))),
        ]))
      }

      report = admin().get("/reviews/1/savings?counting={Counting.all[rng.below(2)].name}")
      expect report.text_at("contracts.1.id") == "forge"
      ordered = [0, 1, 2].map(at => report.int_at("contracts.1.tiers.{at}.new_seats"))
      expect ordered
        == if holders is some(count) { [0, 0, count] } else { [paid.0, paid.0, paid.1] }
      expect report.json_at("contracts.1.has_seat_list") == "{holders is not none}"
    }
  })
}

const held_and_unheld: Sql = """
  insert into contract values
    ('forge', 'Forge', 'editor', '2027-06-30', 0, 0), ('anvil', 'Anvil', 'wiki', '2027-06-30', 0, 0);
  insert into tier values
    ('forge', 'basic', 100, 0, array['edit']), ('forge', 'plus', 120, 0, array['edit']),
    ('forge', 'pro', 250, 3, array['edit', 'debug']), ('anvil', 'standard', 80, 2, array['edit']);
  insert into person select id, id, 'retail', 'cards', '2020-01-01'
    from unnest(array['ann', 'bob']) id;
  insert into seat select 'forge', id, 'pro' from person;
  insert into usage select 'forge', id, '2026-12-01', 'debug' from person;
  insert into review (first_day, last_day, starter_days) values ('2026-10-01', '2026-12-31', 90)
  """

test "a contract that an earlier build stored has a list only if someone holds it" {
  after_upgrade(:before_seat_lists, held_and_unheld, () => {
    expect reported("forge", "has_seat_list") == "true" and reported("forge", "saving") == "250.00"
    expect reported("anvil", "has_seat_list") == "false" and reported("anvil", "saving") == "0.00"

    load_seats("anvil", [])
    expect reported("anvil", "saving") == "160.00"
  })
}
