// Procurement records the terms that a vendor offers for a contract's renewal.
import error
import sql { Row }
import time { Date }
import server/db { Tx }
import server/verbs { Verbs }
import ./access { Admin, Buyer }
import ./discounts { DiscountRow, check_discounts }
import ./names { Code, Name }
import ./rules/terms { Discount, Offer, OfferedTier, OfferedTiers, SeatCount, Spend }

pub fn add_routes(edit router: access.Router) {
  router.change("PUT /contracts/:id/offer", save_offer)
  router.change("DELETE /contracts/:id/offer", withdraw_offer)
}

data OfferRow is Row { contract_id: Text, minimum_seats: SeatCount, minimum_spend: Spend }
data PriceRow is Row { contract_id: Text, tier: OfferedTier }

pub type Stored { offers: List<OfferRow>, prices: List<PriceRow>, discounts: List<DiscountRow> }

// Each one's tiers are in order of its own prices, and then of name.
pub fn all(edit tx: Tx) -> Stored {
  Stored {
    offers: tx.all<OfferRow>("select * from {access.offers()}"),
    prices: tx.all<PriceRow>("select * from {access.offer_tiers()} order by price, name"),
    discounts: tx.all<DiscountRow>("select * from {access.offer_discounts()} order by from_seats"),
  }
}

pub fn Stored.offer_for(self, id: Str) -> Offer? {
  // An offer has its own minimums, prices and discounts, and no other's.
  claim (result is not none) == @offers.any(row => row.contract_id == id)
  claim if result is some(offer) {
    any row in @offers {
      row.contract_id == id
        and row.minimum_seats == offer.minimum_seats
        and row.minimum_spend == offer.minimum_spend
    }
  }

  claim if result is some(offer) {
    every tier: OfferedTier {
      offer.tiers.has(tier) == any row in @prices { row.contract_id == id and row.tier == tier }
    }
  }

  claim if result is some(offer) {
    every discount: Discount {
      offer.discounts.has(discount)
        == any row in @discounts { row.contract_id == id and row.discount == discount }
    }
  }

  found = try @offers.first_where(row => row.contract_id == id)
  own_tiers = @prices.filter(row => row.contract_id == id).map(row => row.tier)
  Offer {
    tiers: OfferedTiers.of(own_tiers) else panic("an offer is saved along with its prices"),
    minimum_seats: found.minimum_seats,
    minimum_spend: found.minimum_spend,
    discounts: @discounts.filter(row => row.contract_id == id).map(row => row.discount),
  }
}

fn save_offer(buyer: Buyer, edit tx: Tx, id: Code, offer: Offer) {
  // A contract that's unknown or deleted has no tiers, and any other has some.
  tiers = tx.all<Name>("select name from {access.tiers()} where contract_id = {id}")
  if tiers.is_empty() { fail error.not_found() }
  if offer.tiers.map(tier => tier.name).sorted() != tiers.sorted() {
    fail error.bad_request("an offer has to price each of the contract's tiers once, and no other")
  }

  check_discounts(offer.discounts)

  // An offer's prices and discounts are deleted with it.
  offers = access.editable_offers(buyer)
  tx.execute("delete from {offers} where contract_id = {id}")
  tx.insert(offers, OfferRow {
    contract_id: id,
    minimum_seats: offer.minimum_seats,
    minimum_spend: offer.minimum_spend,
  })

  prices = offer.tiers.map(tier => PriceRow { contract_id: id, tier })
  discounts = offer.discounts.map(discount => DiscountRow { contract_id: id, discount })
  _ = tx.insert_all(access.editable_offer_tiers(buyer), prices)
  _ = tx.insert_all(access.editable_offer_discounts(buyer), discounts)
}

fn withdraw_offer(buyer: Buyer, edit tx: Tx, id: Code) {
  tx.must_change("delete from {access.editable_offers(buyer)} where contract_id = {id}")
}

// Call this before a contract is loaded with these tiers and date, since it reads the old date.
pub fn prepare_for_load(admin: Admin, edit tx: Tx, id: Code, renews_on: Date, tiers: [Name]) {
  tx.execute("""
    delete from {access.offer_on_contract(admin, id)}
    where {renews_on} <> (select renews_on from {access.contracts()} where contract.id = {id})
    """)

  priced = tx.all<Name>("select name from {access.offer_tiers()} where contract_id = {id}")
  if not priced.is_empty() and priced.sorted() != tiers.sorted() {
    fail error.conflict("that would change the tiers that its offer prices", code: "has_offer")
  }
}
