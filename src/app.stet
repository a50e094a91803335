// The state of the screen, and what the user can do to it. There are no ports here.
import ./amounts { money_text }
import ./board { Board, Shelf }
import ./choices { Change, Choices, Dismissal }
import ./grouping { Separation }
import ./homes { Home }
import ./listings { ListingId }

pub table Tab | title: Str           | shelf: Shelf? {
  shortlist   | "Shortlist"          | :shortlist
  dismissed   | "Dismissed"          | :dismissed
  unsuitable  | "Outside your needs" | :unsuitable
  skipped     | "Skipped rows"       | none
}

// A change that the user has asked for, and what to tell them once it's saved.
pub data Request { change: Change, notice: Text, is_undo: Bool = false }

pub data Notice { text: Text, is_failure: Bool = false }

// The page of one home. It holds ids and not positions, since the file may change under it.
pub data Page {
  cursor: ListingId,
  // The first of two listings to separate, while the user chooses the second.
  marked: ListingId? = none,
}

pub data App {
  board: Board,
  tab: Tab = :shortlist,
  selected: Size = 0,
  page: Page? = none,
  // Why the screen may be out of date. It stays until the cause has gone.
  trouble: Text = "",
  // What came of the user's last key.
  notice: Notice? = none,
  // Nothing changes on the screen until this has been saved.
  request: Request? = none,
  // The changes that were saved in this run and can be undone, oldest first.
  done: List<Request> = [],
}

pub fn App.row_count(self, tab: Tab) -> Size {
  if tab.shelf is some(shelf) { @board.count(shelf) } else { @board.market.skipped.size }
}

pub fn App.home_at(self, row: Size) -> read Home? { @board.home_at(try @tab.shelf, row) }

pub fn App.show_tab(edit self, tab: Tab) {
  if tab != @tab { (@tab, @selected) = (tab, 0) }
}

// The selection stays with its home, so that news can't slip another one under the next key.
pub fn App.change_board(edit self, change: fn(edit Board)) {
  anchor = @home_at(@selected).map(home => copy home.lead().id)
  change(edit @board)
  if @page is some(page) and @board.home_with(page.cursor) is none { @page = none }
  if anchor is some(id) and @tab.shelf is some(shelf) {
    @selected = @board.row_of(shelf, id) else min(@selected, max(@board.count(shelf) - 1, 0))
  }
}

// Dismisses the selected home, or brings it back if it's dismissed already.
pub fn App.toggle_dismissal(edit self) {
  home = @home_at(@selected) else return
  @request = if @tab is :dismissed {
    Request {
      change: :restore(@board.choices.hiding(home, @board.homes.value)),
      notice: "Restored {home.title()}.",
    }
  } else {
    Request {
      change: :dismiss([Dismissal.of(home, @board.choices.separations, @board.today)]),
      notice: "Dismissed {home.title()} until it costs less than {money_text(home.price())}.",
    }
  }
}

pub fn App.confirm(edit self, request: Request, saved: Choices) {
  claim @board.choices == saved

  @change_board(board => board.set_choices(saved))
  @notice = Notice { text: request.notice }
  if request.is_undo { _ = @done.pop() } else { @done.push(request) }
}

pub fn App.undo(edit self) {
  last = @done.last() else return
  @request = Request {
    change: last.change.inverse(),
    notice: "Undone: {last.notice}",
    is_undo: true,
  }
}

pub fn App.open_page(edit self) {
  home = @home_at(@selected) else return
  @page = Page { cursor: home.lead().id }
}

// Drops the mark if there is one, and otherwise closes the page.
pub fn App.go_back(edit self) {
  page = @page else return
  @page = if page.marked is none { none } else { Page { cursor: page.cursor } }
}

// Separates the listing under the cursor from the marked one, or else marks it. In a home of two
// listings there's nothing to choose.
pub fn App.separate(edit self) {
  // It asks to separate the two listings that the user chose, whenever they've chosen two.
  claim if old @page is some(page) and @board.home_with(page.cursor) is some(home) {
    every other in home.listings {
      if other.id != page.cursor and (other.id == page.marked or home.listings.size == 2) {
        @request?.change == :separate(Separation { first: other.id, second: page.cursor })
      }
    }
  }

  page = @page else return
  home = @board.home_with(page.cursor) else panic("a page is closed when its listing goes")
  others = home.listings.filter(listing => listing.id != page.cursor)
  if others.is_empty() {
    @notice = Notice { text: "This home has only one listing." }
    return
  }

  partner = others.first_where(listing => others.size == 1 or listing.id == page.marked)
  other = partner else {
    @page = Page { ..page, marked: if page.marked == page.cursor { none } else { page.cursor } }
    return
  }

  chosen = home.listings.first_where(listing => listing.id == page.cursor)
    else panic("the home was found by this listing")
  @page = Page { cursor: page.cursor }
  @request = Request {
    change: :separate(Separation { first: other.id, second: chosen.id }),
    notice: "Separated {other.name} from {chosen.name}.",
  }
}
