// Applies one row to its listing.
part of listings

data Unusable { reason: Text, names_another_home: Bool = false }

// Words that a row leaves out are kept, or "Maple St" could become "Maple Rd" by way of "Maple".
fn fuller_street(earlier: Str, later: Address) -> Text {
  name = later.street_name()
  if address.goes_on_from(name, earlier) { return name }

  // "Maple Grove, Ely" shows that "Maple Grove Ely" ended with its town.
  if address.goes_on_from("{name} {later.town.join(" ")}", earlier) { name } else { earlier }
}

// Whatever the correction leaves out is kept.
fn Listing.correct(edit self, take correction: Correction) {
  match take correction {
    :described(stated) => {
      @numbers = @numbers.updated_by(stated)
      @address.apartment = @numbers.surest()
    }
    :addressed(written, tidied, stated) => {
      if not @address.may_share_town(tidied) {
        @earlier_addresses.clear()
      } else if not @written_address.is_empty() {
        @earlier_addresses.push_unique(@written_address)
      }

      house = tidied.house else @address.house
      is_shortened = tidied.town.all(word => @address.town.has(word))
      town = if is_shortened { @address.town } else { tidied.town }
      @numbers = @numbers.updated_by(stated)
      @fullest_street = fuller_street(@fullest_street, tidied)
      @address = Address { ..tidied, house, town, apartment: @numbers.surest() }
      @district = address.district_in(written) else @district
      @written_address = written
    }
  }
}

// Changes nothing if it fails.
fn Listing.update_details(edit self, row: Row, turn: Turn) {
  correction = @correction_in(row)
  if @past_ended_by(row, turn) is some(earlier) { @past.push(earlier) }
  if take correction is some(made) { @correct(made) }
  if row.area is not none { @area = row.area }
  if row.bedrooms is not none { @bedrooms = row.bedrooms }
  if not row.description.is_empty() { @description = row.description }
}

fn Listing.ask(edit self, price: Price?, day: Day) {
  proved require @has_no_date_after(day)

  if price != @current_price() { @askings.push(Asking { day, price }) }
}

// Only the first figure counts, since portals reset them.
fn Listing.note_figure(edit self, row: Row) {
  if @went_up is not none or row.status == :withdrawn { return }
  figure = row.days_run else return

  // The calendar has no earlier days to count.
  @went_up = max(row.day - figure, days.first_day)
}

// A marked number is never changed or forgotten. Nor is an opening or a described one, until a
// marked one settles the matter.
spec fn keeps_numbers(earlier: Numbers, later: Numbers) -> Bool {
  if earlier.marked is not none { return later.marked == earlier.marked }
  if later.marked is not none { return true }
  (earlier.opening is none or later.opening == earlier.opening)
    and (earlier.described is none or later.described == earlier.described)
}

spec fn keeps_figure(earlier: Listing, later: Listing) -> Bool {
  earlier.went_up is none or later.went_up == earlier.went_up
}

spec fn has_only_details(row: Row) -> Bool { row.status is none and row.price is none }

fn Listing.update(edit self, row: Row, turn: Turn) {
  proved require @has_no_date_after(row.day)
  claim @has_no_date_after(row.day)
  claim @id == old @id and has_same_sources(old self, self)

  // Correcting a detail can't relist a home, withdraw it or change its price.
  claim if has_only_details(row) { @askings == old @askings }

  // Any other row leaves earlier days alone. From its own day on, the listing asks what it says.
  claim if succeeds and not has_only_details(row) {
    every day: Day {
      asked_on(@askings, day)
        == if day < row.day {
          asked_on(old @askings, day)
        } else if row.status == :withdrawn {
          none
        } else {
          row.price else (old self).last_price()
        }
    }
  }

  // A row that's skipped changes nothing.
  claim if fails { identical(self, old self) }

  // The first figure that isn't a withdrawal's settles when the ad went up.
  claim if succeeds
      and old @went_up is none
      and row.status != :withdrawn
      and row.days_run is some(figure) {
    @went_up is some(day) and row.day - day == min(figure, row.day - days.first_day)
  } else {
    @went_up == old @went_up
  }

  claim keeps_numbers(old @numbers, @numbers)

  // A number that's marked in a new address, or in the column, becomes the listing's.
  claim if succeeds and (@written_address != old @written_address or not row.apartment.is_empty()) {
    if address.read(@written_address, row.apartment) returns (_, stated) {
      stated.marked is none or @numbers.marked == stated.marked
    }
  }

  claim if succeeds and not row.address.is_empty() { @written_address == row.address }

  if row.status == :withdrawn and @askings.is_empty() {
    fail Unusable { reason: "it withdraws a listing that no earlier row has" }
  }

  price: Price? = if row.status == :withdrawn {
    none
  } else if row.status is none and not @askings.is_empty() {
    row.price else @current_price()
  } else {
    some(row.price else @last_price() else fail Unusable { reason: "a listing needs a price" })
  }

  @update_details(row, turn)
  @ask(price, row.day)
  @note_figure(row)
}
