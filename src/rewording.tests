// What becomes of a home when its agents change their descriptions.
import ./choices { Choices, Dismissal }
import ./samples {
  acme, ad, after_restart, birch, board_of, board_of_folder, brick, export_header, flat_3, flat_4,
  lines_of, listed, maple, news_of, news_on, one_home, references_on, reworded, row, today,
  today_written, two_homes,
}

const open_house = "Open house this Saturday, no chain"

test "a relisting keeps its history when it's reworded" {
  rows = [
    listed("2026-08-01", "A1", "300000"),
    row("2026-11-01", "A1", "", status: "withdrawn"),
    listed("10", "B1", "280000"),
    reworded("20", "B1", open_house),
  ]
  expect news_of(rows) == ["Back, cut, 280,000 -20,000, 121 days, 2 ads"]
  expect board_of(rows).homes.value[0].news().day == today - 29
}

fn export_on(date: Str, ads: [Text]) -> (Text, Text) {
  ("portal-{date}.csv", "{export_header}\n{ads.join("\n")}\n")
}

fn by_birch(price: Str, description: Str) -> Text {
  ad("B1", price, maple, agent: "Birch", description: "\"{description}\"")
}

test "it keeps it in a folder of exports too" {
  found = board_of_folder([
    export_on("2026-08-01", [ad("A1", "300000", description: brick)]),
    export_on("2026-11-01", [ad("A1", "", status: "withdrawn", description: brick)]),
    export_on("2026-12-10", [by_birch("280000", brick)]),
    export_on("2026-12-20", [by_birch("280000", open_house)]),
  ])
  expect news_on(found) == ["Back, cut, 280,000 -20,000, 121 days, 2 ads"]
}

test "a dismissed home stays away when it's reworded, until its price drops" {
  var rows: List<Text> = [acme(), listed("10", "B1", "300000")]
  dismissal = Dismissal.of(board_of(rows).homes.value[0], [], today)
  chosen = after_restart(Choices { dismissals: [dismissal] })
  rows.push(reworded(today_written, "B1", open_house))
  expect news_of(rows, chosen) == [] and board_of(rows, chosen).count(:dismissed) == 1
  rows.push(row(today_written, "B1", "290000"))
  expect news_of(rows, chosen) == ["Price cut, 290,000 -10,000, 38 days, 2 ads"]
}

test "gaining a description doesn't part two listings, even on the day that they were joined" {
  (blank, date) = (each("", "A house"), each("10", "20"))
  expect news_of([acme(), birch(description: blank), reworded(date, "B1", open_house)]) == one_home
  expect news_of([acme(description: blank), birch(), reworded(date, "A1", open_house)]) == one_home
}

test "a listing is recognized by words that the other had dropped before it came" {
  expect news_of([acme(), reworded("5", "A1", open_house), birch()]) == one_home
}

test "having had no description doesn't join a listing to one that comes later" {
  rows = [acme(description: ""), reworded(each("5", "10"), "A1", brick)]
  expect news_of(rows + [birch(description: open_house)]) == two_homes
}

test "nor to one that it only resembles since it was described" {
  stub = each(
    birch(area: "", description: ""),
    birch(area: "95", description: ""),
    birch("Maple St, Ely", description: ""),
    birch("12 Maple St, Bath", description: ""),
  )
  expect news_of([acme(), stub, listed("20", "B1", "", description: open_house)]) == two_homes
}

test "an export's rows count together, whichever comes first" {
  ads = [ad("A1", "300000", description: brick), by_birch("250000", open_house)]
  found = board_of_folder([
    export_on("2026-12-01", [ad("A1", "300000", description: "")]),
    export_on("2026-12-10", if each(true, false) { ads.reversed() } else { copy ads }),
  ])
  expect news_on(found) == two_homes
}

test "a described apartment number, or a corrected address or size, still parts them" {
  later = each(
    reworded("20", "B1", "Flat 5 is sunny"),
    listed("20", "B1", "", "12 Maple St, Bath"),
    listed("20", "B1", "", area: "95"),
  )
  first = birch(description: each(brick, ""))
  expect news_of([acme("Flat 4, {maple}"), first, later]) == two_homes
}

test "a reworded ad moves to a neighbor that it now resembles, if that's surer by size" {
  patio = "Garden level with a private patio and new boiler"
  rows: List<Text> = [
    listed("1", "A1", "300000", flat_3, area: ""),
    listed("1", "C1", "310000", flat_4, description: patio),
    birch(),
  ]
  expect references_on(board_of(rows)) == ["A1 B1", "C1"]
  expect lines_of(rows)[0] == "{flat_3}: Price cut, 250,000 -50,000, 38 days, 2 ads"

  later = reworded("20", "B1", "Brick cottage with a walled garden, wood stove and private patio")
  expect references_on(board_of(rows + [later])) == ["A1", "B1 C1"]
  expect lines_of(rows + [later]) == [
    "{flat_4}: Price cut, 250,000 -60,000, 38 days, 2 ads",
    "{flat_3}: Arrived, 300,000, 38 days, 1 ad",
  ]
}

table Words  | text: Str {
  blank      | ""
  filler     | "A house"
  brick      | brick
  shorter    | "Brick cottage"
  garden     | "Garden level with a private patio and new boiler"
  open_house | open_house
}

type Agent = a | b | c | d
type Flat = Int where 3 <= it <= 4
data Details { has_house: Bool, flat: Flat?, area: Floor, words: Words }

table Floor | text: Str {
  usual     | "72"
  missing   | ""
  larger    | "95"
}

type Step = state(Agent, Details) | reword(Agent, Words)
type Steps = List<Step> where it.size <= 16

fn Details.row_for(self, agent: Agent, date: Str) -> Text {
  address = if @has_house { maple } else { "Maple St, Ely" }
  flat = @flat.map(number => "{number}") else ""
  listed(date, agent.name, "300", address, flat, @area.text, @words.text)
}

// The agents of each home.
fn agents_in(rows: [Text]) -> List<List<Text>> {
  board_of(rows).homes.value.map(home => home.listings.map(it => it.id.agent))
}

fn share_a_word(one: Words, other: Words) -> Bool {
  if one is :blank | :filler { return false }
  one == other
    or [one, other].all(it => it is :brick | :shorter)
    or [one, other].all(it => it is :brick | :garden)
}

test "new words never split a home, unless they're like a neighbor's" (
  steps: Steps,
  is_one_day: Bool,
) {
  var rows = List<Text>(), said = List<(Text, Words)>()
  for at, step in steps {
    date = if is_one_day { "1" } else { "{at + 1}" }
    match step {
      :state(agent, details) => {
        rows.push(details.row_for(agent, date))
        said.push((agent.name, details.words))
      }
      :reword(agent, words) => {
        before = agents_in(rows)
        ours = before.first_where(home => home.has(agent.name)) else continue
        rows.push(reworded(date, agent.name, words.text))
        said.push((agent.name, words))
        has_numbers = steps.any(it => it is :state(_, details) and details.flat is not none)
        if has_numbers and said.any(it => not ours.has(it.0) and share_a_word(words, it.1)) {
          continue
        }

        after = agents_in(rows)
        for home in before { expect after.any(now => home.all(member => now.has(member))) }
      }
    }
  }
}

type Said = List<Words> where 1 <= it.size <= 4

test "two listings are one home just when some pair of their descriptions would be" (
  ours: Said,
  theirs: Said,
  details: Details,
) {
  first = Details { has_house: true, flat: 3, area: :usual, words: :blank }
  var rows = List<Text>(), is_repeat = false
  for words in ours { rows.push(Details { ..first, words }.row_for(:a, "1")) }
  for words in theirs { rows.push(Details { ..details, words }.row_for(:b, "2")) }
  for one in ours {
    for at, other in theirs {
      // Having no description counts only if that's how things stood when B came.
      if one is :blank | :filler and not ours.all(it => it is :blank | :filler) { continue }
      if other is :blank | :filler and at > 0 { continue }
      pair = [
        Details { ..first, words: one }.row_for(:a, "1"),
        Details { ..details, words: other }.row_for(:b, "2"),
      ]
      is_repeat = is_repeat or agents_in(pair).size == 1
    }
  }

  expect (agents_in(rows).size == 1) == is_repeat
}
