// How many days a parcel takes between any two regions.
pub type RegionName = Text
  where not it.is_blank() and it.char_count() <= 40, "Enter a name of up to 40 characters."

pub type ShippingDays = Int where 1 <= it <= 90, "Enter from 1 to 90 days."

// `days_to` has every region's id, including this one's own.
pub data Region { name: RegionName, days_to: Map<Text, ShippingDays> }

// All the regions, by id.
pub data Shipping { regions: Map<Text, Region> }

pub fn Shipping.days(self, from: Str, to: Str) -> ShippingDays {
  claim result == @listed_days(from, to)

  @regions.get(from)?.days_to.get(to) else panic("there are shipping days between any two regions")
}

// The definition that the claims use. No lane is ever missing, which `State.invariants` checks.
pub spec fn Shipping.listed_days(self, from: Str, to: Str) -> Int {
  @regions.get(from)?.days_to.get(to) else 1
}
