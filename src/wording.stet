// How a home's facts are put into words and colors.
import time
import extra/tui { Run, Style }
import ./amounts { Money, money_text }
import ./days { Day }
import ./history { Event, Kind }
import ./homes { Home }
import ./rows { Skipped }

pub const muted = Style { dim: true }

pub fn date(day: Day) -> Text { "{time.Date.from_day_number(day)}" }

pub fn age(day: Day, today: Day) -> Text {
  if day == today { "today" } else { "{today - day}d ago" }
}

pub fn change(amount: Money) -> Text {
  if amount == 0 { "" } else if amount > 0 { "+{money_text(amount)}" } else { money_text(amount) }
}

pub fn change_style(amount: Money) -> Style {
  Style { color: if amount < 0 { :green } else { :red } }
}

table kind_name(kind: Kind, is_cheaper: Bool) -> Str {
  :arrived   | _     => "Arrived"
  :cut       | _     => "Price cut"
  :rise      | _     => "Price up"
  :withdrawn | _     => "Withdrawn"
  :relisted  | true  => "Back, cut"
  :relisted  | false => "Relisted"
}

table kind_style(kind: Kind, is_cheaper: Bool) -> Style {
  :arrived   | _    => Style { color: :cyan, bold: true }
  :cut       | _    => Style { color: :green, bold: true }
  :relisted  | true => Style { color: :green, bold: true }
  :relisted  | _    => Style { color: :yellow }
  :rise      | _    => Style { color: :red }
  :withdrawn | _    => Style { color: :magenta }
}

pub fn headline(events: [Event], at: Size) -> Run {
  is_cheaper = history.change_at(events, at) < 0
  Run {
    text: kind_name(events[at].kind, is_cheaper),
    style: kind_style(events[at].kind, is_cheaper),
  }
}

pub fn event_line(events: [Event], at: Size) -> List<Run> {
  title = headline(events, at)
  moved = history.change_at(events, at)
  [
    Run { text: "{date(events[at].day)}  ", style: muted },
    Run { ..title, text: title.text.pad_end(9) },
    Run { text: "{money_text(events[at].price).pad_start(12)}  " },
    Run { text: change(moved), style: change_style(moved) },
  ]
}

pub fn summary(home: Home) -> Text {
  var parts: List<Text> = ["{home.days_on_market.with_noun("day", "days")} on the market"]
  parts.push(home.listings.size.with_noun("listing", "listings"))
  if home.area() is some(area) { parts.push("area {area.written}") }
  if home.bedrooms() is some(bedrooms) { parts.push(bedrooms.with_noun("bed", "beds")) }
  parts.join(" · ")
}

pub fn report(skipped: Skipped) -> Text {
  match (skipped.file, skipped.line) {
    (some(file), some(line)) => "{file}, line {line}: {skipped.reason}"
    (some(file), none) => "{file}: {skipped.reason}"
    (none, some(line)) => "Line {line}: {skipped.reason}"
    (none, none) => skipped.reason
  }
}

pub fn one_line(text: Str) -> Text { text.words().list().join(" ") }
