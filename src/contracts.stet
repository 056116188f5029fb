// Administrators load contracts with their tiers and discounts, and procurement reads them.
import error
import json { Json }
import sql { Row }
import time { Date }
import server/db { Tx }
import server/verbs { Verbs }
import ./access { Admin, Buyer }
import ./discounts { DiscountRow, check_discounts }
import ./names { Code, Name, NewName }
import ./offers
import ./rules/pricing { Quote }
import ./rules/terms {
  Discount, Offer, Price, SeatCount, Spend, Terms, Tier, Tiers, has_distinct_names, max_tiers,
}

pub fn add_routes(edit router: access.Router) {
  router.query("GET /contracts", list_contracts)
  router.change("PUT /contracts/:id", save_contract)
  router.change("DELETE /contracts/:id", delete_contract)
}

// Contracts that have the same `job`, such as "editor", overlap. `terms` are today's, and only give
// the old price. A review goes by `renewal_terms`, whose tiers may be in another order. Until it
// `has_seat_list`, nothing is known of who holds it.
pub data Contract {
  id: Text,
  product: Text,
  job: Text,
  renews_on: Date,
  has_seat_list: Bool,
  terms: Terms,
  offer: Offer?,
  renewal_terms: Terms,
}
  where has_distinct_names(renewal_terms.tiers)
    and has_same_names(terms.tiers, renewal_terms.tiers)
    and has_same_seats(terms.tiers, renewal_terms.tiers)

// An offer prices each tier, and its contract can't gain or lose one while it stands.
fn has_same_names(tiers: [Tier], others: [Tier]) -> Bool {
  tiers.size == others.size and others.all(other => tiers.any(tier => tier.name == other.name))
}

// An offer doesn't change the seats that are paid for.
fn has_same_seats(tiers: [Tier], others: [Tier]) -> Bool {
  tiers.all(tier => others.all(other => tier.name != other.name or tier.seats == other.seats))
}

// `name` is that of a tier that a seat holds, or that the rules chose for one.
pub fn Contract.tier_position(self, name: Str) -> Size {
  claim result < @renewal_terms.tiers.size and @renewal_terms.tiers[result].name == name

  @renewal_terms.tiers.find_where(tier => tier.name == name)
    else panic("a foreign key keeps a seat's tier")
}

// `id` is that of a contract that someone holds.
pub fn find_in(catalog: [Contract], id: Str) -> read Contract {
  claim result.id == id and catalog.has(result)

  catalog.first_where(contract => contract.id == id)
    else panic("a foreign key keeps a seat's tier, and a deleted contract has none")
}

data ContractRow is Row {
  id: Text,
  product: Text,
  job: Text,
  renews_on: Date,
  has_seat_list: Bool,
  minimum_seats: SeatCount,
  minimum_spend: Spend,
}

data TierRow is Row { contract_id: Text, tier: Tier }

// In order of id, and each one's tiers are in order of price and then of name.
pub fn all(edit tx: Tx) -> List<Contract> {
  rows = tx.all<ContractRow>("select * from {access.contracts()} order by id")
  tiers = tx.all<TierRow>("select * from {access.tiers()} order by price, name")
  discounts = tx.all<DiscountRow>("select * from {access.discounts()} order by from_seats")
  offered = offers.all(edit tx)
  rows.map(row => row.with_terms(tiers, discounts, offered))
}

fn ContractRow.with_terms(
  self,
  tiers: [TierRow],
  discounts: [DiscountRow],
  offered: offers.Stored,
) -> Contract {
  // A contract is priced by its own minimums, tiers and discounts, and by no other's.
  claim result.id == @id and result.job == @job and result.renews_on == @renews_on
  claim result.has_seat_list == @has_seat_list and result.offer == offered.offer_for(@id)
  claim result.terms.minimum_seats == @minimum_seats
  claim result.terms.minimum_spend == @minimum_spend
  claim every tier: Tier {
    result.terms.tiers.has(tier) == any row in tiers { row.contract_id == @id and row.tier == tier }
  }

  claim every discount: Discount {
    result.terms.discounts.has(discount)
      == any row in discounts { row.contract_id == @id and row.discount == discount }
  }

  // It's renewed on its offer if it has one, and else on today's terms.
  claim result.renewal_terms
    == if result.offer is some(offer) { result.terms.on_offer(offer) } else { result.terms }

  own_tiers = tiers.filter(row => row.contract_id == @id).map(row => row.tier)
  terms = Terms {
    tiers: Tiers.of(own_tiers) else panic("a contract is saved along with its tiers"),
    minimum_seats: @minimum_seats,
    minimum_spend: @minimum_spend,
    discounts: discounts.filter(row => row.contract_id == @id).map(row => row.discount),
  }

  offer = offered.offer_for(@id)
  renewal_terms = if offer is some(found) { terms.on_offer(found) } else { terms }
  Contract {
    id: @id,
    product: @product,
    job: @job,
    renews_on: @renews_on,
    has_seat_list: @has_seat_list,
    terms,
    offer,
    renewal_terms,
  }
}

// Fails with 404 if the contract is unknown or deleted.
pub fn check_known(edit tx: Tx, id: Code) {
  _ = error.found(tx.one<Text>("select id from {access.contracts()} where id = {id}"))
}

data Loaded { id: Text, product: Text, job: Text, renews_on: Date, terms: Terms }
data Priced is Json { contract: Loaded, price: Quote, offer: Offer? }
data Listing is Json { items: List<Priced> }

fn list_contracts(_: Buyer, edit tx: Tx) -> Listing {
  items = all(edit tx).map(contract => Priced {
    contract: Loaded {
      id: contract.id,
      product: contract.product,
      job: contract.job,
      renews_on: contract.renews_on,
      terms: contract.terms,
    },
    price: pricing.quote(contract.terms),
    offer: contract.offer,
  })

  Listing { items }
}

data NewContract is Json { product: NewName, job: NewName, renews_on: Date, terms: NewTerms }
data NewTier is Row { name: NewName, price: Price, seats: SeatCount, features: List<NewName> }
data NewTierRow is Row { contract_id: Text, tier: NewTier }
type NewTiers = List<NewTier> where 1 <= it.size <= max_tiers

data NewTerms {
  tiers: NewTiers,
  minimum_seats: SeatCount = 0,
  minimum_spend: Spend = 0,
  discounts: List<Discount> = [],
}

fn save_contract(admin: Admin, edit tx: Tx, id: Code, new: NewContract) {
  check_terms(new.terms)
  tier_names: List<Name> = new.terms.tiers.map(tier => tier.name)
  offers.prepare_for_load(admin, edit tx, id, new.renews_on, tier_names)
  check_held_tiers(admin, edit tx, id, tier_names)
  tx.execute("""
    insert into {access.editable_contracts(admin)}
      (id, product, job, renews_on, minimum_seats, minimum_spend)
    values ({id}, {new.product}, {new.job}, {new.renews_on}, {new.terms.minimum_seats},
      {new.terms.minimum_spend})
    on conflict (id) do update set
      product = excluded.product, job = excluded.job, renews_on = excluded.renews_on,
      minimum_seats = excluded.minimum_seats, minimum_spend = excluded.minimum_spend,
      is_deleted = false
    """)

  tiers = access.editable_tiers(admin)
  tx.execute("delete from {tiers} where contract_id = {id}")
  _ = tx.insert_all(tiers, new.terms.tiers.map(tier => NewTierRow { contract_id: id, tier }))

  discounts = access.editable_discounts(admin)
  rows = new.terms.discounts.map(discount => DiscountRow { contract_id: id, discount })
  tx.execute("delete from {discounts} where contract_id = {id}")
  _ = tx.insert_all(discounts, rows)
}

fn check_terms(terms: NewTerms) {
  if Set.of(terms.tiers.map(tier => tier.name)).size < terms.tiers.size {
    fail error.bad_request("two tiers have the same name")
  }

  check_discounts(terms.discounts)
}

fn check_held_tiers(admin: Admin, edit tx: Tx, id: Code, remaining: [Name]) {
  seats = access.editable_seats(admin).where("contract_id = {id} and tier <> all({remaining})")
  if tx.one<Text>("select person_id from {seats} limit 1") is not none {
    fail error.conflict("that would remove a tier that someone holds", code: "tier_held")
  }
}

// Its row stays, since its recorded use goes on counting as work for its job.
fn delete_contract(admin: Admin, edit tx: Tx, id: Code) {
  check_held_tiers(admin, edit tx, id, [])
  tx.must_change("""
    update {access.editable_contracts(admin)} set is_deleted = true, has_seat_list = false
    where id = {id} and not is_deleted
    """)

  tx.execute("delete from {access.offer_on_contract(admin, id)}")
  tx.execute("delete from {access.editable_tiers(admin)} where contract_id = {id}")
  tx.execute("delete from {access.editable_discounts(admin)} where contract_id = {id}")
  tx.execute("delete from {access.decisions_in_contract(admin, id)}")
}
