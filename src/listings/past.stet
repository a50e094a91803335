// Remembers what a listing used to say of its home.
part of listings

pub data Extent { square_meters: F64?, bedrooms: Size? }

// Where a home is, and how large.
pub data Look { address: Address, district: Text?, extent: Extent }

// What a listing said until a row changed it.
data Past { until: Turn, look: Look, description: Text }

pub fn Listing.extent(self) -> Extent {
  Extent { square_meters: @area?.square_meters, bedrooms: @bedrooms }
}

pub fn Listing.locality(self) -> Locality { Locality { town: @address.town, district: @district } }

pub fn Look.locality(self) -> Locality { Locality { town: @address.town, district: @district } }

fn Listing.look(self) -> Look {
  Look { address: @address, district: @district, extent: @extent() }
}

// What the listing says now, if this row may change that and isn't its first.
fn Listing.past_ended_by(self, row: Row, turn: Turn) -> Past? {
  is_same = (row.address.is_empty() or row.address == @written_address)
    and (row.description.is_empty() or row.description == @description)
    and (row.area is none or row.area == @area)
    and (row.bedrooms is none or row.bedrooms == @bedrooms)
  if is_same or @written_address.is_empty() { return none }
  Past { until: turn, look: @look(), description: @description }
}

pub fn Listing.look_before(self, turn: Turn) -> Look {
  earlier = @past.get(@past.partition_point(it => it.until < turn)) else return @look()
  earlier.look
}

// Each description that it has had, once.
pub fn Listing.descriptions(self) -> List<Str> {
  var found = List<Str>(), seen = Set<Text>()
  for earlier in @past {
    if earlier.description != @description and seen.add(earlier.description) {
      found.push(earlier.description)
    }
  }

  found.push(@description)
  found
}

// When its descriptions stopped being blank. It's none if its first row's wasn't.
pub fn Listing.blank_until(self) -> Turn? {
  described = @past.find_where(it => not phrasing.is_blank(it.description)) else @past.size
  (try @past.get(described - 1)).until
}
