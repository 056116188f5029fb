// What a contract's volume discounts and an offer's have in common.
import error
import sql { Row }
import ./rules/terms { Discount }

pub data DiscountRow is Row { contract_id: Text, discount: Discount }

pub fn check_discounts(discounts: [Discount]) {
  rising = discounts.sorted_by(discount => discount.from_seats)
  for at in 1..rising.size {
    (smaller, larger) = (rising[at - 1], rising[at])
    if smaller.from_seats == larger.from_seats or smaller.percent > larger.percent {
      fail error.bad_request(
        "each discount needs its own from_seats, and more seats can't get less"
      )
    }
  }
}
