// What to do with one seat.
import time { Date }
import ../names { Name }
import ./protection { Circumstances, Protection, is_new_or_away }
import ./terms { Tier }

// `tiers` are those of the contract's renewal terms, and `held` is a position in them. `used` has
// the features used in the window, and `has_usage_data` says whether the contract has anyone's use
// in it.
pub data Seat {
  contract_id: Str,
  product: Str,
  job: Str,
  tiers: [Tier],
  held: Size,
  assigned_on: Date?,
  has_usage_data: Bool,
  used: List<Name>,
} where held < tiers.size

pub fn Seat.held_tier(self) -> read Tier {
  claim identical(result, @tiers[@held])

  @tiers[@held]
}

pub type Advice =
  | use_tier(Size)  // This may be the tier that's held already.
  | no_covering_tier
  | protected(Protection)
  | idle
  | duplicate(Size)  // The person's seat at that position can do this one's work.

// Only claims use this, so that a slip in `covers` can't change what they say.
pub spec fn has_all(tier: Tier, features: [Name]) -> Bool {
  every feature in features { tier.features.has(feature) }
}

pub fn covers(tier: Tier, features: [Name]) -> Bool {
  claim result == has_all(tier, features)

  features.all(feature => tier.features.has(feature))
}

pub fn Seat.cheapest_tier(self) -> Size? {
  claim (result is none) == every tier in @tiers { not has_all(tier, @used) }
  claim if result is some(at) { at < @tiers.size and has_all(@tiers[at], @used) }
  claim if result is some(at) {
    every tier in @tiers {
      if has_all(tier, @used) { @tiers[at].price <= tier.price }
    }
  }

  // Nobody is moved off a tier that suits them unless that saves money.
  claim if result is some(at) and has_all(@tiers[@held], @used) {
    at == @held or @tiers[at].price < @tiers[@held].price
  }

  var best: Size? = if covers(@tiers[@held], @used) { @held } else { none }
  for at, tier in @tiers {
    if best is some(so_far) and @tiers[so_far].price <= tier.price { continue }
    if covers(tier, @used) { best = at }
  }

  best
}

pub fn Seat.advice(self, person: Circumstances) -> Advice {
  claim if result is :use_tier(at) { @cheapest_tier() == at }
  claim if result is :no_covering_tier { @cheapest_tier() is none }
  claim (result is :protected(:no_usage_data)) == not @has_usage_data
  claim (result is :idle | :protected(_)) == (@used.is_empty() or not @has_usage_data)
  claim (result is :idle)
    == (@has_usage_data and @used.is_empty() and person.protection(@assigned_on) is none)
  claim result is not :duplicate(_)
  claim if is_new_or_away(person) { result is not :idle }

  proof protection.new_or_away_is_protected(person, @assigned_on)
  if not @has_usage_data { return :protected(:no_usage_data) }
  if @used.is_empty() {
    return :protected(person.protection(@assigned_on) else return :idle)
  }

  :use_tier(@cheapest_tier() else return :no_covering_tier)
}
