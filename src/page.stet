// The page of one home: its listings, and its whole history.
import extra/term_ui as ui
import extra/tui { Style }
import ./amounts { money_text }
import ./app { App, Page }
import ./homes { Home }
import ./listings { Listing, ListingId }
import ./wording { muted }

table Field | column: ui.TableColumn {
  name      | ui.TableColumn { title: "Listing" }
  from      | ui.TableColumn { title: "From", width: :fit }
  until     | ui.TableColumn { title: "Until", width: :fit }
  price     | ui.TableColumn { title: "Last price", width: :fit, align: :right }
  area      | ui.TableColumn { title: "Area", width: :fit, align: :right }
  bedrooms  | ui.TableColumn { title: "Beds", width: :fit, align: :right }
}

const listing_rows = 6
const marking = Style { color: :yellow, bold: true }

pub fn show(edit state: App, page: Page) {
  home = state.board.home_with(page.cursor) else panic("a page is closed when its listing goes")
  cursor = home.listings.find_where(listing => listing.id == page.cursor)
    else panic("the home was found by this listing")
  ui.separator()
  ui.label(home.title(), style: Style { bold: true, color: :cyan })
  ui.label(wording.summary(home))
  has_mark = page.marked is some(id) and home.has(id)
  prompt = if has_mark {
    "Choose the listing that's a different home, and press s again."
  } else {
    " "
  }

  ui.label(prompt, style: marking)
  moved_to = listing_table(home, cursor, page.marked)
  description(home.listings[cursor])
  sources(home.listings[cursor])
  ui.label("History", style: Style { bold: true })
  ui.scroll_list("history", home.events.size, takes_focus: false, at => {
    ui.styled_text(wording.event_line(home.events, home.events.size - 1 - at), wraps: false)
  })

  if moved_to != cursor {
    state.page = Page { ..page, cursor: home.listings[moved_to].id }
  }

  if ui.is_pressed(:char('s'), help: "separate") { state.separate() }
  if ui.is_pressed(:char('['), help: "newer") { ui.scroll_by("history", -1) }
  if ui.is_pressed(:char(']'), help: "older") { ui.scroll_by("history", 1) }
  if ui.is_pressed(:escape, help: "back") { state.go_back() }
}

fn listing_table(home: Home, cursor: Size, marked: ListingId?) -> Size {
  columns = Field.all.map(field => field.column)
  height: ui.Length = :fixed(min(home.listings.size, listing_rows) + 1)
  ui.table_list("listings", columns, home.listings.size, cursor, height: height, (row, column) => {
    (listing, field) = (home.listings[row], Field.all[column])
    is_marked = listing.id == marked
    ui.label(
      "{if is_marked and field is :name { "* " } else { "" }}{cell(listing, field)}",
      style: if is_marked { marking } else { Style {} },
      align: field.column.align,
    )
  })
}

fn cell(listing: Listing, field: Field) -> Text {
  latest = listing.askings[listing.askings.size - 1]
  match field {
    :name => listing.name
    :from => wording.date(listing.start())
    :until => if latest.price is none { wording.date(latest.day) } else { "now" }
    :price => money_text(listing.last_price() else panic("a listing starts with a price"))
    :area => listing.area?.written else "?"
    :bedrooms => if listing.bedrooms is some(count) { "{count}" } else { "?" }
  }
}

fn sources(listing: Listing) {
  if listing.offers.is_empty() { return }
  seen = listing.offers.map((source, offer) => "{source} {wording.date(offer.seen)}").sorted()
  ui.text("Last seen: {seen.join(" · ")}")
}

fn description(listing: Listing) {
  ui.panel(listing.full_address(), height: :at_most(7), padding: (1, 0), () => {
    if listing.description.is_empty() { return ui.label("No description.", style: muted) }
    ui.text(wording.one_line(listing.description))
  })
}
