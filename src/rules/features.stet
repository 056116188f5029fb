// The features that a tier includes.
import ../names { Name }

// A vendor may list thousands, and a report asks about them for each feature that anyone used. So
// no other module can go through the list. It's only kept to be shown as it was loaded.
pub type Features { listed: Frozen<List<Name>>, included: Frozen<Set<Name>> }
  claim every feature: Name { @included.has(feature) == @listed.has(feature) }

pub fn Features.new(take listed: List<Name>) -> Features {
  claim every feature: Name { result.has(feature) == (old listed).has(feature) }

  Features { included: Frozen.of(Set.of(listed)), listed: Frozen.of(listed) }
}

pub fn Features.has(self, feature: Name) -> Bool { @included.has(feature) }

pub Features is Equal

pub Features is StandIn {
  fn stand_in(self) -> List<Name> { @listed }
  fn from_stand_in(take listed: List<Name>) -> Features? { Features(listed) }
}
