// What the screen shows, and what each key does.
import extra/term_ui as ui
import extra/tui { Run, Style }
import ./amounts { money_text }
import ./app { App, Tab }
import ./days { Day }
import ./homes { Home }
import ./page
import ./wording { muted }

const preview_events = 4
const preview_height = preview_events + 4
const notice_time = 6s
const alarm = Style { color: :red, bold: true }

table Field | column: ui.TableColumn {
  news      | ui.TableColumn { title: "News", width: :fixed(9) }
  when      | ui.TableColumn { title: "When", width: :fit, align: :right }
  address   | ui.TableColumn { title: "Address" }
  price     | ui.TableColumn { title: "Price", width: :fit, align: :right }
  change    | ui.TableColumn { title: "Change", width: :fit, align: :right }
  days      | ui.TableColumn { title: "Days", width: :fit, align: :right }
  listings  | ui.TableColumn { title: "Ads", width: :fit, align: :right }
}

table when_empty(tab: Tab) -> Str {
  :shortlist  => "No home fits yet."
  :dismissed  => "No home is dismissed."
  :unsuitable => "No home is outside your needs."
  :skipped    => "Every row of the file was used."
}

// This runs again after every key or timer, so change the state only inside a handler, such as
// `if ui.is_pressed(…)`.
pub fn show(edit state: App) {
  ui.column(height: :fill, padding: (1, 0), () => {
    ui.row(gap: 2, () => {
      ui.label("Home Listing Watch", style: Style { bold: true })
      ui.label(state.board.needs.summary(), style: muted, align: :right, width: :fill)
    })

    if state.page is some(opened) { page.show(edit state, opened) } else { overview(edit state) }
    messages(edit state)
    if not state.done.is_empty() and ui.is_pressed(:char('u'), help: "undo") { state.undo() }
    if ui.is_pressed(:char('q'), help: "quit") { ui.quit() }
    ui.key_help()
  })
}

fn messages(edit state: App) {
  if not state.trouble.is_empty() { ui.text(state.trouble, style: alarm) }

  // The row is kept when there's no notice, so that the screen doesn't jump.
  notice = state.notice else return ui.label(" ")
  ui.text(notice.text, style: if notice.is_failure { alarm } else { Style { color: :yellow } })

  // The timer is named after the notice, so that a new one gets its full time.
  if not notice.is_failure and ui.after(notice.text, notice_time) { state.notice = none }
}

fn overview(edit state: App) {
  tab_bar(edit state)
  ui.separator()
  if state.row_count(state.tab) == 0 {
    ui.text(when_empty(state.tab), style: muted)
    ui.spacer()
  } else if state.tab is :skipped {
    skipped_rows(state)
  } else {
    ui.with_size((_, height) => {
      home_table(edit state)

      // On a short screen, the list matters more.
      has_room = height >= 2 * preview_height
      if has_room and state.home_at(state.selected) is some(home) { preview(home) }
    })

    if ui.is_pressed(:enter, help: "open or separate") { state.open_page() }
    action = if state.tab is :dismissed { "restore" } else { "dismiss" }
    if ui.is_pressed(:char('d'), help: action) { state.toggle_dismissal() }
  }
}

fn tab_bar(edit state: App) {
  titles = Tab.all.map(tab => "{tab.title} ({state.row_count(tab)})")
  var position: Size = Int(state.tab)
  ui.tabs("tabs", titles.map(title => title[..]), edit position, takes_focus: false)
  if ui.is_pressed(:tab, help: "next list") { position = (position + 1) % Tab.all.size }
  state.show_tab(Tab.all[position])
}

fn home_table(edit state: App) {
  columns = Field.all.map(field => field.column)
  count = state.row_count(state.tab)
  state.selected = ui.table_list(state.tab.name, columns, count, state.selected, (row, column) => {
    field = Field.all[column]
    run = cell(state.home_at(row) else panic("the row was counted"), field, state.board.today)
    ui.label(run.text, style: run.style, align: field.column.align)
  })
}

fn cell(home: Home, field: Field, today: Day) -> Run {
  style = Style { dim: home.news().kind is :withdrawn }
  moved = home.change_since_arrival()
  match field {
    :news => wording.headline(home.events, home.events.size - 1)
    :when => Run { text: wording.age(home.news().day, today), style }
    :address => Run { text: home.title(), style }
    :price => Run { text: money_text(home.price()), style }
    :change => Run { text: wording.change(moved), style: wording.change_style(moved) }
    :days => Run { text: "{home.days_on_market}", style }
    :listings => Run { text: "{home.listings.size}", style }
  }
}

// Its height is fixed, so that the table doesn't jump as the selection moves.
fn preview(home: Home) {
  ui.panel(home.title(), height: :fixed(preview_height), padding: (1, 0), () => {
    ui.label(wording.summary(home))
    ui.label("{home.lead().name}  {wording.one_line(home.lead().description)}", style: muted)
    for at in reverse max(home.events.size - preview_events, 0)..home.events.size {
      ui.styled_text(wording.event_line(home.events, at), wraps: false)
    }
  })
}

fn skipped_rows(state: App) {
  skipped = state.board.market.skipped
  ui.scroll_list("skipped", skipped.size, at => ui.text(wording.report(skipped[at])))
}
