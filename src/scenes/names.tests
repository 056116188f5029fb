// Names with a space at either end.
import json
import keys { KeyChecks }
import sql
import server/scenarios
import /src/main { after_upgrade }
import ./helpers/banks { open_first_review, with_one_seat }
import ./helpers/callers { add_lead, admin }
import ./helpers/replies { actions, reported }
import ./helpers/requests {
  answer, batch_of, decide, load, person, seat, send, set_offer, used, winter,
}
import ./helpers/tools { Contract, Tier, basic, offer_at, one_tier, quill }

with scenarios
with Keys, KeyChecks = callers.test_keys()

test "a name can't be loaded with an invisible space at either end, but can have one inside" {
  with_one_seat(() => {
    two = send("/people", [person("cy", "retail", "cards"), person("di", "retail", "cards\u{A0}")])
    expect two.status() == 400 and two.text_at("field") == "items[1].team"
    expect admin().get("/people").int_at("items.size") == 2

    expect send("/contracts/forge/usage", [used("ann", "\u{FEFF}edit")]).status() == 400
    load("/people", [person("cy", "retail", "credit\u{A0}cards")])
  })
}

// A method, a path and a body for each field that loads a name, which goes in place of NAME.
fn loads_of_names() -> List<(Text, Text, Text)> {
  [
    ("POST", "/accounts", `{"name":"NAME","role":"admin"}`),
    ("POST", "/accounts", `{"name":"Lee","role":"lead","team":"NAME"}`),
    ("PUT", "/contracts/quill", Contract { ..quill, product: "NAME" }.body()),
    ("PUT", "/contracts/quill", Contract { ..quill, job: "NAME" }.body()),
    ("PUT", "/contracts/quill", one_tier("Quill", 59.99, ["edit", "NAME"]).body()),
    (
      "PUT",
      "/contracts/quill",
      Contract { ..quill, tiers: [Tier { ..basic(), name: "NAME" }] }.body(),
    ),
    ("PUT", "/contracts/quill/seats", batch_of([seat("ann", "NAME")])),
    ("POST", "/contracts/forge/usage", batch_of([used("ann", "NAME")])),
    ("POST", "/people", batch_of([person("cy", "retail", "cards").replace("cy Doe", "NAME")])),
    ("POST", "/people", batch_of([person("cy", "NAME", "cards")])),
    ("POST", "/people", batch_of([person("cy", "retail", "NAME")])),
  ]
}

// Unicode's White_Space, and then the two of no width.
const space_codes: Str = `
  0009 000A 000B 000C 000D 0020 0085 00A0 1680 2000 2001 2002 2003 2004 2005 2006 2007 2008 2009
  200A 2028 2029 202F 205F 3000 200B FEFF
  `

test "each name that's loaded is refused for any space at either end, just as for a plain one" {
  with_one_seat(() => {
    for (method, path, body) in loads_of_names() {
      plain = admin().call(method, path, body.replace("NAME", "x "))
      expect plain.contains("no space at either end")
      for code in space_codes.words() {
        for name in ["x\\u{code}", "\\u{code}x"] {
          reply = admin().call(method, path, body.replace("NAME", name))
          expect reply.status() == 400 and reply.body == plain.body
        }
      }

      // U+200C isn't a space, and the last byte of à is that of U+00A0.
      expect admin().call(method, path, body.replace("NAME", "\u{200C}\u{A0}à")).status() < 300
    }
  })
}

// Every name ends in a no-break space, as earlier builds allowed.
const spaced_names: Sql = """
  insert into account (name, role, team) values ('Lee' || chr(160), 'lead', 'cards' || chr(160));
  insert into contract
    values ('forge', 'Forge' || chr(160), 'editor' || chr(160), '2027-06-30', 0, 0);
  insert into tier values
    ('forge', 'basic', 50, 0, array['edit']),
    ('forge', 'basic' || chr(160), 100, 0, array['edit' || chr(160)]),
    ('forge', 'pro' || chr(160), 250, 1, array['edit' || chr(160)]);
  insert into person
    values ('ann', 'Ann' || chr(160), 'retail' || chr(160), 'cards' || chr(160), '2020-01-01');
  insert into seat values ('forge', 'ann', 'pro' || chr(160));
  insert into usage values ('forge', 'ann', '2026-12-01', 'edit' || chr(160))
  """

test "names that were stored with such a space still work in lists, decisions, offers and reports" {
  after_upgrade(:before_seat_lists, spaced_names, () => {
    open_first_review(winter)
    for path in ["/accounts", "/people", "/contracts", "/contracts/forge/seats"] {
      listing = admin().get(path)
      expect listing.status() == 200 and listing.contains("\u{A0}")
    }

    lead = callers.client_for("lee", 2)
    expect actions(lead) == ["ann forge change_tier"]
    expect actions(admin(), "?team=cards%C2%A0") == actions(lead)
    expect actions(add_lead("cards")) == []
    expect reported("forge", "by_department.0")
      == "\{\"department\":\"retail\u{A0}\",\"saving\":150.00}"

    to_spaced_basic = json.object().put("action", "change_tier").put("tier", "basic\u{A0}").finish()
    decide(lead, [answer("ann", to_spaced_basic, "contested", "pro\u{A0}")])
    expect reported("forge", "saving") == "0.00"

    set_offer("forge", offer_at([("basic", 50), ("basic\u{A0}", 100), ("pro\u{A0}", 240)]))
    expect reported("forge", "saving") == "10.00"
  })
}
