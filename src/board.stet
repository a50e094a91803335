// Sorts the homes onto shelves, and keeps that in step with the files, the date and the choices.
import ./choices { Choices }
import ./days { Day }
import ./feed { Feed }
import ./grouping
import ./homes { Home }
import ./listings { ListingId, Market }
import ./needs { Needs }

pub type Shelf = shortlist | dismissed | unsuitable

// The screen copies its state at every key, so the large parts are frozen.
pub type Board {
  pub readonly needs: Needs,
  pub readonly today: Day,
  pub readonly choices: Choices,
  files: Feed,
  pub readonly market: Frozen<Market>,
  pub readonly homes: Frozen<List<Home>>,
  // For each shelf, the positions of its homes.
  shelves: Frozen<List<List<Size>>>,
}
  // The listings and the homes are never stale, whichever of their sources has changed.
  claim identical(@market.value, listings.follow(@files, @today))
  claim every listing in @market.listings { listing.has_no_date_after(@today) }
  claim listings.have_distinct_ids(@market.listings)
  claim identical(@homes.value, homes.of(@market.listings, @choices.separations, @today))

  // Each listing is in exactly one home, and each home on exactly one shelf.
  claim every listing in @market.listings { homes.times_listed(@homes.value, listing.id) == 1 }
  claim are_shelved(@homes.value, @shelves.value, @needs, @choices)

  // No home has two listings with different apartment numbers or districts, or two that the user
  // separated.
  claim every home in @homes.value {
    every one in home.listings {
      every other in home.listings {
        not grouping.apartments_differ(one, other)
          and not grouping.districts_differ(one, other)
          and (one.id == other.id or not grouping.were_separated(one, other, @choices.separations))
      }
    }
  }

spec fn belongs_on(shelf: Shelf, home: Home, all: [Home], wanted: Needs, chosen: Choices) -> Bool {
  match shelf {
    :dismissed => chosen.hides(home, all)
    :shortlist => not chosen.hides(home, all) and wanted.are_met_by(home)
    :unsuitable => not chosen.hides(home, all) and not wanted.are_met_by(home)
  }
}

spec fn are_shelved(all: [Home], shelves: [List<Size>], wanted: Needs, chosen: Choices) -> Bool {
  shelves.size == Shelf.all.size and every shelf: Shelf {
    shelves[Int(shelf)].all(at => at < all.size) and every at, home in all {
      shelves[Int(shelf)].count(held => held == at)
        == Int(belongs_on(shelf, home, all, wanted, chosen))
    }
  }
}

fn shelf_for(home: Home, all: [Home], wanted: Needs, chosen: Choices) -> Shelf {
  claim every shelf: Shelf {
    belongs_on(shelf, home, all, wanted, chosen) == (shelf == result)
  }

  if not chosen.hiding(home, all).is_empty() { return :dismissed }
  if wanted.are_met_by(home) { :shortlist } else { :unsuitable }
}

fn shelve(all: [Home], wanted: Needs, chosen: Choices) -> Frozen<List<List<Size>>> {
  claim are_shelved(all, result.value, wanted, chosen)

  var shelves = List.filled(Shelf.all.size, List<Size>())
  for done, home in all {
    invariant every shelf: Shelf {
      shelves[Int(shelf)].all(at => at < done) and every at in 0..all.size {
        shelves[Int(shelf)].count(held => held == at)
          == Int(at < done and belongs_on(shelf, all[at], all, wanted, chosen))
      }
    }

    shelves[Int(shelf_for(home, all, wanted, chosen))].push(done)
  }

  Frozen.of(shelves)
}

pub fn Board.new(take files: Feed, take wanted: Needs, take chosen: Choices, today: Day) -> Board {
  claim identical(result.files, old files) and identical(result.needs, old wanted)
  claim result.choices == old chosen and result.today == today

  market = Frozen.of(listings.follow(files, today))
  all = Frozen.of(homes.of(market.listings, chosen.separations, today))
  shelves = shelve(all.value, wanted, chosen)
  Board { needs: wanted, today, choices: chosen, files, market, homes: all, shelves }
}

pub fn Board.set_files(edit self, take files: Feed) {
  claim identical(@files, old files) and @today == old @today and @choices == old @choices

  self = Board(files, @needs, @choices, @today)
}

pub fn Board.set_today(edit self, today: Day) {
  claim identical(@files, old @files) and @today == today and @choices == old @choices

  self = Board(@files, @needs, @choices, today)
}

pub fn Board.set_choices(edit self, take chosen: Choices) {
  claim identical(@files, old @files) and @today == old @today and @choices == old chosen

  if chosen.separations != @choices.separations {
    @homes = Frozen.of(homes.of(@market.listings, chosen.separations, @today))
  }

  @shelves = shelve(@homes.value, @needs, chosen)
  @choices = chosen
}

pub fn Board.count(self, shelf: Shelf) -> Size { @shelves.value[Int(shelf)].size }

pub fn Board.home_at(self, shelf: Shelf, row: Size) -> read Home? {
  claim (result is not none) == (row < @count(shelf))
  claim if result is some(home) { belongs_on(shelf, home, @homes.value, @needs, @choices) }

  @homes.value[try @shelves.value[Int(shelf)].get(row)]
}

// Finds the row of the home that has this listing, if it's on that shelf.
pub fn Board.row_of(self, shelf: Shelf, id: ListingId) -> Size? {
  @shelves.value[Int(shelf)].find_where(at => @homes.value[at].has(id))
}

pub fn Board.home_with(self, id: ListingId) -> read Home? {
  @homes.value.first_where(home => home.has(id))
}

// The screen reads a shelf a row at a time, and so comes to every home that belongs there.
pub proof fn every_home_has_a_row(board: Board, shelf: Shelf, at: Size) {
  require at < board.homes.value.size
  require belongs_on(shelf, board.homes.value[at], board.homes.value, board.needs, board.choices)
  claim any row in 0..board.count(shelf) {
    board.home_at(shelf, row) is some(home) and identical(home, board.homes.value[at])
  }
}
