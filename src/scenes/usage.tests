// Daily feature use.
import json
import keys { KeyChecks }
import random
import sql
import tasks
import server/scenarios
import /src/main { after_upgrade }
import ./helpers/banks { give_trio_pro, trio, with_ann_and_bo, with_bank, with_one_seat, with_trio }
import ./helpers/callers { admin }
import ./helpers/replies { actions, listed, no_usage_data, release_idle, reported, stored_uses }
import ./helpers/requests { Window, load, load_contract, load_use, open_review, send, used }
import ./helpers/tools { basic, forge, pro }

with scenarios
with Keys, KeyChecks = callers.test_keys()

// ## Contracts with no recorded use

test "a seat is protected until its contract has someone's use in the window" {
  with_one_seat(() => {
    load_contract("forge", forge([basic(), pro(seats: 3)]))
    for day in ["2026-09-30", "2027-01-01"] {
      load_use("forge", [used("ann", "edit", day)])
      expect listed("ann", "forge", "suggestion") == no_usage_data
      expect reported("forge", "saving") == "500.00"
      expect reported("forge", "by_department") == `[{"department":null,"saving":500.00}]`
    }

    for day in ["2026-10-01", "2026-12-31"] {
      load_use("forge", [used("bob", "edit", day)])
      expect listed("ann", "forge", "suggestion") == release_idle
      expect reported("forge", "saving") == "750.00"

      expect admin().delete("/contracts/forge/usage/{day}").status() == 204
      expect listed("ann", "forge", "suggestion") == no_usage_data
    }
  })
}

test "a seat is protected though it takes over a former tool's work" {
  with_one_seat(() => {
    load_use("anvil", [used("ann", "edit")])
    expect listed("ann", "forge", "suggestion") == no_usage_data
    expect listed("ann", "forge", "features_used") == `["edit"]`
    expect reported("forge", "saving") == "0.00"
  })
}

// ## Which days count

test "use counts on the window's first and last days, and not outside it" {
  with_bank(() => {
    load_use("forge", [used("ann", "debug", "2026-11-30"), used("bo", "debug", "2027-03-01")])
    expect actions(admin(), "?team=cards") == ["ann forge change_tier", "bo forge release_idle"]

    load_use("forge", [used("ann", "debug", "2026-12-01"), used("bo", "debug", "2027-02-28")])
    expect actions(admin(), "?team=cards") == ["ann forge keep", "bo forge keep"]
  })
}

// These are at the ends of years, leap years and the calendar, and a year apart.
const edge_days: List<Text> = [
  "0001-01-01", "2023-12-31", "2024-01-01", "2024-02-29", "2024-12-30", "2024-12-31", "2025-01-01",
  "2025-12-31", "2026-01-01", "2026-01-02", "2026-12-31", "2027-01-01", "9999-12-31",
]

data Use { person_id: Text, feature: Text, day: Text }

// Checks a new review of the trio's Forge seats against a plain list of their use.
fn check_window(first_day: Str, last_day: Str, uses: [Use]) {
  path = "/reviews/{open_review(Window { first_day, last_day }).int_at("id")}"
  inside = uses.filter(use => first_day <= use.day <= last_day)
  listing = admin().get("{path}/people")
  for at, id in trio {
    features = Set.of(inside.filter(use => use.person_id == id).map(use => use.feature))
    expect listing.json_at("items.{at}.seats.0.features_used")
      == json.encode(features.keys().sorted())
    expect (listing.json_at("items.{at}.seats.0.suggestion") == no_usage_data) == inside.is_empty()
  }

  expect admin().get("{path}/savings").int_at("contracts.0.days_with_usage")
    == Set.of(inside.map(use => use.day)).size
}

test "a window has just its own days' use, however that was loaded and taken back" (seed: u64) {
  set_time_limit(5m)
  with_trio(() => {
    give_trio_pro(debugging: [])
    var uses = List<Use>(), rng = random.new(seed)
    for _ in 0..8 {
      added = List.filled_by(rng.below(6), _ => Use {
        person_id: trio[rng.below(3)],
        feature: if rng.below(2) == 0 { "edit" } else { "debug" },
        day: edge_days[rng.below(edge_days.size)],
      })

      load_use("forge", added.map(use => used(use.person_id, use.feature, use.day)))
      uses.extend(added)

      day = edge_days[rng.below(edge_days.size)]
      status = admin().delete("/contracts/forge/usage/{day}").status()
      expect status == if uses.any(use => use.day == day) { 204 } else { 404 }
      uses.retain(use => use.day != day)

      ends = List.filled_by(2, _ => edge_days[rng.below(edge_days.size - 1)]).sorted()
      check_window(ends[0], ends[1], uses)
    }
  })
}

// Everyone used `edit` on each edge day, and a feature that's named after it.
const use_by_day: Sql = """
  insert into contract values ('forge', 'Forge', 'editor', '2027-06-30', 0, 0);
  insert into tier values ('forge', 'pro', 250, 3, array['edit']);
  insert into person select id, id, 'retail', 'cards', '2020-01-01'
    from unnest(array['ann', 'bob', 'cy']) id;
  insert into seat select 'forge', id, 'pro' from person;
  insert into usage select 'forge', id, day::date, feature
    from person, unnest(array[
      '0001-01-01', '2023-12-31', '2024-01-01', '2024-02-29', '2024-12-30', '2024-12-31',
      '2025-01-01', '2025-12-31', '2026-01-01', '2026-01-02', '2026-12-31', '2027-01-01',
      '9999-12-31']) day, unnest(array['edit', day]) feature
  """

test "use that an earlier build stored keeps its days" {
  uses = edge_days.flat_map(day => trio.flat_map(person_id => {
    [Use { person_id, feature: "edit", day }, Use { person_id, feature: day, day }]
  }))

  after_upgrade(:before_seat_lists, use_by_day, () => {
    expect stored_uses("forge") == uses.size
    for day in edge_days[..edge_days.size - 1] { check_window(day, day, uses) }
    check_window("2024-01-02", "2026-01-01", uses)
    check_window("2024-03-01", "2024-12-29", uses)

    expect admin().delete("/contracts/forge/usage/2024-12-31").status() == 204
    check_window("0001-01-01", "2027-01-01", uses.filter(use => use.day != "2024-12-31"))
  })
}

// ## Loading, and taking a day back

test "use that's sent twice is saved once, and a day can be taken back" {
  with_ann_and_bo(() => {
    path = "/contracts/forge/usage"
    load(path, [used("ann", "edit"), used("ann", "edit")])
    load(path, [used("ann", "edit"), used("ann", "edit", "2026-12-02")])
    expect send(path, [used("bo", "edit"), used("nobody", "edit")]).text_at("field") == "items[1]"
    expect stored_uses("forge") == 2

    expect admin().delete("{path}/2026-12-02").status() == 204
    expect stored_uses("forge") == 1
  })
}

test "a feature counts as used even if its name means something in a SQL array" {
  with_bank(() => {
    features: List<Text> = ["NULL", `a,"b"\{}`]
    load_use("forge", features.map(feature => used("bo", feature)))
    listing = admin().get("/reviews/1/people")
    expect listing.json_at("items.1.seats.0.features_used") == json.encode(features)
    expect listing.text_at("items.1.seats.0.suggestion.action") == "no_covering_tier"
  })
}

test "loads of the same people's use on different days are all kept when they race" {
  with_trio(() => {
    give_trio_pro(debugging: [])
    days: List<Text> = ["2026-12-01", "2026-12-02", "2026-12-03"]
    statuses = simulate(only: [], () => tasks.map_index(days.size, at => {
      send("/contracts/forge/usage", trio.map(id => used(id, "edit", days[at]))).status()
    }))

    expect statuses == [204, 204, 204]
    expect stored_uses("forge") == 9 and reported("forge", "days_with_usage") == "3"
  })
}

test "when a day is taken back as it's loaded, the load is kept whole or not at all" {
  loaded: List<Text> = each(["ann"], ["bob"], ["ann", "bob"])
  with_trio(() => {
    give_trio_pro(debugging: ["ann", "cy"])
    _ = simulate(only: [], () => tasks.map_index(2, at => match at {
      0 => load_use("forge", loaded.map(id => used(id, "debug")))
      else => expect admin().delete("/contracts/forge/usage/2026-12-01").status() == 204
    }))

    kept: List<Text> = if stored_uses("forge") == 0 { [] } else { loaded }
    uses = kept.map(person_id => Use { person_id, feature: "debug", day: "2026-12-01" })
    check_window("2026-10-01", "2026-12-31", uses)
  })
}
