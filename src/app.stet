// The state of the screen, and what the user can do to it. There are no ports here.
import ./board { Board, Shelf }
import ./homes { Home }

pub table Tab | title: Str           | shelf: Shelf? {
  shortlist   | "Shortlist"          | :shortlist
  dismissed   | "Dismissed"          | :dismissed
  unsuitable  | "Outside your needs" | :unsuitable
  skipped     | "Skipped rows"       | none
}

pub data App {
  board: Board,
  tab: Tab = :shortlist,
  selected: Size = 0,
  // Why the screen may be out of date. It stays until the cause has gone.
  trouble: Text = "",
}

pub fn App.row_count(self, tab: Tab) -> Size {
  if tab.shelf is some(shelf) { @board.count(shelf) } else { @board.market.skipped.size }
}

pub fn App.home_at(self, row: Size) -> read Home? { @board.home_at(try @tab.shelf, row) }

pub fn App.show_tab(edit self, tab: Tab) {
  if tab != @tab { (@tab, @selected) = (tab, 0) }
}

// The selection stays with its home, so that news can't slip another one under the next key.
pub fn App.change_board(edit self, change: fn(edit Board)) {
  anchor = @home_at(@selected).map(home => copy home.lead().id)
  change(edit @board)
  if anchor is some(id) and @tab.shelf is some(shelf) {
    @selected = @board.row_of(shelf, id) else min(@selected, max(@board.count(shelf) - 1, 0))
  }
}
