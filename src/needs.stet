// What the household is looking for.
import ./amounts { Area, Price }
import ./homes { Home }

pub data Needs {
  max_price: Price? = none,
  min_area: Area? = none,
  min_bedrooms: Size? = none,
  // Streets, towns or postcodes. A home has to be in one of them, if there are any.
  places: List<Text> = [],
}

// A home isn't ruled out by a size that no agent has stated.
pub fn Needs.are_met_by(self, home: Home) -> Bool {
  if @max_price is some(most) and home.price() > most { return false }
  if @min_bedrooms is some(least) and home.bedrooms() is some(bedrooms) and bedrooms < least {
    return false
  }

  if @min_area is some(least) and home.area() is some(area) {
    if area.square_meters < least.square_meters { return false }
  }

  @places.is_empty() or home.listings.any(listing => @places.any(place => listing.is_in(place)))
}

pub fn Needs.summary(self) -> Text {
  var parts = List<Text>()
  if @max_price is some(most) { parts.push("up to {amounts.money_text(most)}") }
  if @min_bedrooms is some(least) { parts.push("{least}+ beds") }
  if @min_area is some(least) { parts.push("area {least.written}+") }
  if not @places.is_empty() { parts.push("in {@places.join(" or ")}") }
  if parts.is_empty() { "any home" } else { parts.join(" · ") }
}
