// Who is calling, and which rows they may reach. A statement can only take a table from one of
// these functions.
import error
import json { Json }
import keys
import sql { Row }
import time { Date }
import server/auth
import server/db { Tx }
import server/http { SignedIn, Staff }
import server/tables
import server/verbs
import ./names { Code }
import ./usage_days { has_day_between }

// ## Callers

// In order of rank, since the library knows a role by its number.
pub type Role = lead | procurement | admin
pub Role is Json
pub Role is Row

// Whom a token belonged to when a request began. The one that's a setting has no hash.
pub type Bearer { account_id: Int, token_hash: [u8; 32]? }
pub type Router = http.Router<Bearer>

pub check AnyAccount {}

pub AnyAccount is verbs.Caller<Bearer> {
  checks = ["token"]
  fn admit(take by: SignedIn<Bearer>, _given: (), edit tx: Tx) -> AnyAccount {
    check_token(by, edit tx)
    AnyAccount {}
  }
}

pub check Admin { staff: Staff<Bearer> }

pub Admin is verbs.Caller<Bearer> {
  checks = ["token"]
  fn admit(take by: Staff<Bearer>, _given: (), edit tx: Tx) -> Admin {
    check_token(http.caller_of_staff(by), edit tx)
    Admin { staff: by }
  }
}

// Someone in procurement, or an administrator.
pub check Buyer {}

pub Buyer is verbs.Caller<Bearer> {
  checks = ["token"]
  role = Int(Role.procurement)
  fn admit(take by: SignedIn<Bearer>, _given: (), edit tx: Tx) -> Buyer {
    check_token(by, edit tx)
    Buyer {}
  }
}

pub check Lead { pub readonly account_id: Int, team: Text }

pub Lead is verbs.Caller<Bearer> {
  checks = ["token", "lead"]
  fn admit(take by: SignedIn<Bearer>, _given: (), edit tx: Tx) -> Lead {
    claim if succeeds { last team_led_by returned team and result.team == team }
    claim if succeeds { result.account_id == by.id.account_id }

    check_token(by, edit tx)
    Lead { account_id: by.id.account_id, team: team_led_by(by, edit tx) }
  }
}

// A lead, or an administrator, who has no `team` and reads every list. Procurement sees only
// totals, since a list says who is on leave.
pub check ListReader { team: Text? }

pub ListReader is verbs.Caller<Bearer> {
  checks = ["token", "lead or admin"]
  fn admit(take by: SignedIn<Bearer>, _given: (), edit tx: Tx) -> ListReader {
    // Anyone but an administrator is kept to the team that they lead.
    claim if succeeds and by.role != Int(Role.admin) {
      last team_led_by returned team and result.team == team
    }

    check_token(by, edit tx)
    if by.role == Int(Role.admin) { return ListReader { team: none } }
    ListReader { team: team_led_by(by, edit tx) }
  }
}

// `sign_in` runs before a request's body has arrived, so the token may have ended since.
fn check_token(caller: SignedIn<Bearer>, edit tx: Tx) {
  hash = caller.id.token_hash else return
  account = Accounts.readable(caller.owner())
  if tx.one<Int>("select id from {account} where token_hash = {hash}") is none {
    fail error.new(401, code: "token_revoked")
  }
}

fn team_led_by(caller: SignedIn<Bearer>, edit tx: Tx) -> Text {
  tx.one<Text>("select team from {Accounts.readable(caller.owner())} where team is not null")
    else fail error.forbidden("this is for team leads")
}

// The first migration adds this account.
pub const first_admin_id = 1

data TokenOwner is Row { id: Int, role: Role }

// The first administrator's token is a setting. Every other is stored, as its hash.
pub fn sign_in(request: http.SignInRequest, admin_token: keys.Key) -> auth.SignIn<Bearer> {
  proof = auth.verify_key("ADMIN_TOKEN", request.bearer(), admin_token) catch e {
    return auth.key_unavailable(e)
  }

  if proof is not none {
    bearer = Bearer { account_id: first_admin_id, token_hash: none }
    return auth.by_proof_lookup_with_id(proof, _ => :found(bearer, Int(Role.admin)), account_of)
  }

  auth.by_hash_with_id(request.bearer(), find_bearer, account_of)
}

fn find_bearer(take hash: [u8; 32]) -> auth.LookupResult<Bearer> {
  owner = Accounts.whole().find_by_token<TokenOwner>("token_hash", hash) else return :unknown
  :found(Bearer { account_id: owner.id, token_hash: hash }, Int(owner.role))
}

fn account_of(bearer: Bearer) -> Text { "{bearer.account_id}" }

// ## Accounts

pub type Accounts {}

Accounts is tables.OfMember {
  name = "account"
  member_column = "id"
}

pub fn accounts(admin: Admin) -> sql.Writable<Accounts, sql.Everyone> {
  Accounts.whole().for_staff(admin.staff)
}

// ## Contracts
// Any route may read these, since a lead's list is worked out from them.

pub type Contracts {}
Contracts is tables.Shared { name = "contract" }

pub type Tiers {}
Tiers is tables.Shared { name = "tier" }

pub type Discounts {}
Discounts is tables.Shared { name = "discount" }

pub fn contracts() -> sql.Rows<Contracts> { Contracts.rows().read_only().where("not is_deleted") }
pub fn tiers() -> sql.Rows<Tiers> { Tiers.rows().read_only() }
pub fn discounts() -> sql.Rows<Discounts> { Discounts.rows().read_only() }

pub fn contracts_ever_loaded() -> sql.Rows<Contracts> { Contracts.rows().read_only() }

pub fn editable_contracts(_: Admin) -> sql.Writable<Contracts, sql.Everyone> { Contracts.rows() }
pub fn editable_tiers(_: Admin) -> sql.Writable<Tiers, sql.Everyone> { Tiers.rows() }
pub fn editable_discounts(_: Admin) -> sql.Writable<Discounts, sql.Everyone> { Discounts.rows() }

// ## Offers
// A lead's list is worked out from these too.

pub type Offers {}
Offers is tables.Shared { name = "offer" }

pub type OfferTiers {}
OfferTiers is tables.Shared { name = "offer_tier" }

pub type OfferDiscounts {}
OfferDiscounts is tables.Shared { name = "offer_discount" }

pub fn offers() -> sql.Rows<Offers> { Offers.rows().read_only() }
pub fn offer_tiers() -> sql.Rows<OfferTiers> { OfferTiers.rows().read_only() }
pub fn offer_discounts() -> sql.Rows<OfferDiscounts> { OfferDiscounts.rows().read_only() }

pub fn editable_offers(_: Buyer) -> sql.Writable<Offers, sql.Everyone> { Offers.rows() }

pub fn editable_offer_tiers(_: Buyer) -> sql.Writable<OfferTiers, sql.Everyone> {
  OfferTiers.rows()
}

pub fn editable_offer_discounts(_: Buyer) -> sql.Writable<OfferDiscounts, sql.Everyone> {
  OfferDiscounts.rows()
}

// This is for removing an offer as its contract is deleted or given another date.
pub fn offer_on_contract(_: Admin, id: Code) -> sql.Writable<Offers, sql.Everyone> {
  Offers.rows().restrict_to("contract_id = {id}")
}

// ## People, and what's known of each

pub type People {}
People is tables.Shared { name = "person" }

pub type Leave {}
Leave is tables.Shared { name = "leave" }

pub type Seats {}
Seats is tables.Shared { name = "seat" }

pub type Usage {}
Usage is tables.Shared { name = "usage_year" }

pub type UsageLoads {}
UsageLoads is tables.Shared { name = "usage_load" }

pub fn editable_people(_: Admin) -> sql.Writable<People, sql.Everyone> { People.rows() }
pub fn editable_leave(_: Admin) -> sql.Writable<Leave, sql.Everyone> { Leave.rows() }
pub fn editable_seats(_: Admin) -> sql.Writable<Seats, sql.Everyone> { Seats.rows() }
pub fn editable_usage(_: Admin) -> sql.Writable<Usage, sql.Everyone> { Usage.rows() }

pub fn editable_usage_loads(_: Admin) -> sql.Writable<UsageLoads, sql.Everyone> {
  UsageLoads.rows()
}

pub fn people_seen_by(reader: ListReader) -> sql.Rows<People> {
  everyone = People.rows().read_only()
  if reader.team is some(team) { everyone.where("team = {team}") } else { everyone }
}

pub fn team_of(lead: Lead) -> sql.Rows<People> {
  People.rows().read_only().where("team = {lead.team}")
}

// Procurement may be shown what these add up to, and never a row.
pub fn people_for_totals(_: Buyer) -> sql.Rows<People> { People.rows().read_only() }
pub fn usage_loads_for_totals(_: Buyer) -> sql.Rows<UsageLoads> { UsageLoads.rows().read_only() }

// Those of `people` who hold two tools for one job.
pub fn with_overlapping_seats(people: sql.Rows<People>) -> sql.Rows<People> {
  people.where("""
    exists (
      select 1 from {Seats.rows()} join {contracts()} on contract.id = seat.contract_id
      where seat.person_id = person.id group by contract.job having count(*) > 1)
    """)
}

// Those that anyone used, in any team.
pub fn contracts_used_between(first_day: Date, last_day: Date) -> sql.Rows<Contracts> {
  contracts().where("""
    exists (
      select 1 from {UsageLoads.rows()}
      where usage_load.contract_id = contract.id and {has_day_between(first_day, last_day)})
    """)
}

// These take the ids of people that the caller has reached.
pub fn leave_of(ids: [Code]) -> sql.Rows<Leave> {
  Leave.rows().read_only().where("person_id = any({ids})")
}

pub fn seats_of(ids: [Code]) -> sql.Rows<Seats> {
  Seats.rows().read_only().where("person_id = any({ids})")
}

pub fn usage_of(ids: [Code]) -> sql.Rows<Usage> {
  Usage.rows().read_only().where("person_id = any({ids})")
}

// ## Reviews

pub type Reviews {}
Reviews is tables.Shared { name = "review" }

pub fn reviews() -> sql.Rows<Reviews> { Reviews.rows().read_only() }
pub fn editable_reviews(_: Admin) -> sql.Writable<Reviews, sql.Everyone> { Reviews.rows() }

pub type Decisions {}
Decisions is tables.Shared { name = "decision" }

pub fn decisions_of(ids: [Code]) -> sql.Rows<Decisions> {
  Decisions.rows().read_only().where("person_id = any({ids})")
}

// Administrators can't decide. This is for deleting a contract's decisions along with it.
pub fn decisions_in_contract(_: Admin, id: Code) -> sql.Writable<Decisions, sql.Everyone> {
  Decisions.rows().restrict_to("contract_id = {id}")
}

// `ids` are of people in the lead's team.
pub fn editable_decisions(_: Lead, ids: [Code]) -> sql.Writable<Decisions, sql.Everyone> {
  Decisions.rows().restrict_to("person_id = any({ids})")
}
