// The kinds of business on the road.

// `since` is the first year in which anyone would open one. Each trade builds under a roof of its
// own, which stays when the building passes to another.
pub table Trade | heading: Str       | noun: Str         | since: Int | roof: Str {
  fuel          | "Filling stations" | "filling station" | 1930       | "Pump canopy"
  garage        | "Garages"          | "garage"          | 1930       | "Barrel vault"
  grocer        | "Grocers"          | "grocery"         | 1930       | "False front"
  curios        | "Curio shops"      | "curio shop"      | 1931       | "Mission parapet"
  cafe          | "Cafes"            | "cafe"            | 1933       | "Streamline fin"
  tavern        | "Dance halls"      | "dance hall"      | 1934       | "Barn gambrel"
  bakery        | "Bakeries"         | "bakery"          | 1937       | "Windmill"
  motel         | "Motels"           | "motel"           | 1946       | "Row of gables"
  dairy         | "Ice cream stands" | "ice cream stand" | 1950       | "Butterfly"
  junk          | "Secondhand shops" | "secondhand shop" | 1964       | "Tin lean-to"
}

// Such as "a cafe" or "an ice cream stand".
pub fn Trade.with_article(self) -> Text {
  if self == :dairy { "an {@noun}" } else { "a {@noun}" }
}
