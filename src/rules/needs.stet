// Which seats a contract's order has to have.
import ./terms { Terms, Tier }

// A seat that someone holds. `held` and `renewed` are positions in the renewal terms' tiers,
// and `renewed` is none if the seat is given up.
pub data Holding { department: Text, held: Size, renewed: Size? }

// Both of these are the renewal terms. The tiers of `held` have the seats that are needed now, and
// those of `renewed` have the seats that are needed once the changes in `holdings` are made.
pub type Needs {
  pub readonly held: Terms,
  pub readonly renewed: Terms,
  pub readonly holdings: [Holding],
}
  claim if @holdings.all(holding => holding.renewed == holding.held) { identical(@held, @renewed) }

// A seat for each holder.
pub fn as_listed(terms: Terms, holdings: [Holding]) -> Needs {
  claim result.holdings == holdings
  claim has_just(result.held, terms, holdings.map(holding => some(holding.held)))
  claim has_just(result.renewed, terms, holdings.map(holding => holding.renewed))

  Needs {
    held: with_seats(terms, holdings.map(holding => some(holding.held))),
    renewed: with_seats(terms, holdings.map(holding => holding.renewed)),
    holdings,
  }
}

// Every seat that's paid for, since nothing is known of who holds them.
pub fn as_paid(terms: Terms) -> Needs {
  claim result.holdings.is_empty()
  claim identical(result.held, terms) and identical(result.renewed, terms)

  Needs { held: terms, renewed: terms, holdings: [] }
}

// `order` is on these terms, and has one seat for each of the tiers' positions in `seats`.
pub spec fn has_just(order: Terms, terms: Terms, seats: [Size?]) -> Bool {
  order == Terms { ..terms, tiers: order.tiers }
    and order.tiers.size == terms.tiers.size
    and every at, tier in order.tiers {
      tier == Tier { ..terms.tiers[at], seats: tier.seats }
        and tier.seats == seats.count(seat => seat == at)
    }
}

fn with_seats(terms: Terms, seats: [Size?]) -> Terms {
  claim has_just(result, terms, seats)

  tiers = List.filled_by(terms.tiers.size, at => {
    Tier { ..terms.tiers[at], seats: seats.count(seat => seat == at) }
  })

  Terms { ..terms, tiers }
}
