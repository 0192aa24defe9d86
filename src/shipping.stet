// How many days a parcel takes between any two regions.
pub type RegionName = Text
  where not it.is_blank() and it.char_count() <= 40, "Enter a name of up to 40 characters."

pub type ShippingDays = Int where 1 <= it <= 90, "Enter from 1 to 90 days."

// `days_to` has every region's id, including this one's own.
pub data Region { name: RegionName, days_to: Map<Text, ShippingDays> }

// All the regions, by id.
pub data Shipping { regions: Map<Text, Region> }

pub fn Shipping.days(self, from: Str, to: Str) -> ShippingDays {
  @regions.get(from)?.days_to.get(to) else panic("there are shipping days between any two regions")
}
