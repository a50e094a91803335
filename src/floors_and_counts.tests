// Which words for a floor, a block or a count are recognized, in each place that one may stand.
import ./address

const floors = "floor flr fl level storey"
const blocks = "block blk building bldg"
const bedrooms = "bed beds bedroom bedrooms br"
const rarer_bedrooms = "bedroomed bd bdrm"
const other_counts = "room rooms miles minutes"

fn words_where<E>(is_recognized: fn(Str) -> Bool fails E) -> Text {
  all = "{floors} {blocks} tower {bedrooms} {rarer_bedrooms} bath baths {other_counts} garden"
  all.words().list().filter(word => is_recognized(word)).join(" ")
}

// The words that are left out of the street when they stand for the *.
fn left_out_of(layout: Str) -> Text {
  words_where(word => address.tidy(layout.replace("*", word)).street == "riverside")
}

test "a floor or a block may come before its number, but a tower has to open its line" {
  expect left_out_of("* 2, Riverside") == "{floors} {blocks} tower"
  expect left_out_of("Riverside * 2") == "{floors} {blocks}"
}

test "only the plainest words may follow their number with a street beside them" {
  expect left_out_of("2 * Riverside") == "floor flr {bedrooms} {rarer_bedrooms}"
}

test "most may if they have a line to themselves" {
  expect left_out_of("Top *, Riverside") == "{floors} {blocks} {bedrooms} bath baths {other_counts}"
}

test "a bare number before a floor or a count isn't an apartment's" {
  expect words_where(word => address.tidy("12 Maple St, 2 {word}").apartment is none)
    == "{floors} {bedrooms} {other_counts}"
}

test "some of the words are left out of the town" {
  expect words_where(word => address.tidy("12 Maple St, {word}, Ely").town == ["ely"])
    == "floor level {blocks} {bedrooms} {rarer_bedrooms}"
}

test "so is the kind of home beside a count, but Beds may be a county" {
  expect address.tidy("12 Maple St, 2 bed end terrace, Ely").town == ["ely"]
  expect address.tidy("12 Maple St, Church End, Beds").town == ["church", "end"]
}
