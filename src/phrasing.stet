// Measures how alike two listings' descriptions are, by the pair of them that matches best.
//
// An ad that's reworded weekly has thousands of such pairs with each neighbor. So each of its
// descriptions is a bit in a u64, and a neighbor's is compared with 64 of them at once.
import ./address

// Words that any two descriptions might share.
const filler: Set<Text> = Set.of(
  """
    a an and apartment are as at bed bedroom bedrooms by flat for from has home house in is it near
    of on property the this to with
    """.words()
    .map(word => Text(word))
)

// A description of nothing but filler is as good as none.
pub fn is_blank(description: Str) -> Bool {
  address.words(description).all(word => filler.has(word))
}

// The distinct words of each of a listing's descriptions that isn't blank.
pub type Phrasing { descriptions: List<List<Size>> }

// Gives each word a number.
pub type Vocabulary {
  numbers: Map<Text, Size> = Map(),
  // For each word, which of the descriptions that are being compared have it. Otherwise it's 0.
  holders: List<u64> = [],
}

pub fn Vocabulary.new() -> Vocabulary { Vocabulary {} }

pub fn Vocabulary.read(edit self, descriptions: [Str]) -> Phrasing {
  var found = List<List<Size>>()
  for description in descriptions {
    var words = List<Size>()
    for word in address.words(description) {
      if not filler.has(word) { words.push(@numbers.get_or_insert(word, @numbers.size)) }
    }

    words.sort()
    words.dedup()
    if not words.is_empty() { found.push(words) }
  }

  @holders.grow_to(@numbers.size, 0)
  Phrasing { descriptions: found }
}

// A count for each of 64 descriptions. Each item has one binary digit of them all, lowest first.
type Counts { digits: List<u64> = [] }

fn Counts.reset(edit self, most: Size) {
  @digits.clear()
  @digits.grow_to(most.bit_width(), 0)
}

fn Counts.add_one(edit self, which: u64) {
  var carry = which
  for edit digit in @digits { (digit, carry) = (digit ^ carry, digit & carry) }
}

fn Counts.highest(self, among: u64) -> Int {
  var leaders = among, count = 0
  for digit in reverse @digits {
    has_digit = leaders & digit != 0
    if has_digit { leaders &= digit }
    count = 2 * count + Int(has_digit)
  }

  count
}

// For each of `others`, the most of their words that one of its descriptions and one of ours share,
// as a percentage. It's none if either has never had a description.
pub fn Vocabulary.percents_shared(
  edit self,
  ours: Phrasing,
  others: [read Phrasing],
) -> List<Int?> {
  var best = List<Int?>.filled(others.size, none), shared = Counts {}
  if others.is_empty() { return best }
  for batch in ours.descriptions.chunks(64) {
    var by_size = Map<Size, u64>()
    for at, words in batch {
      bit = u64(1) << at
      by_size.get_or_insert(words.size, 0) |= bit
      for word in words { @holders[word] |= bit }
    }

    for at, other in others {
      for words in other.descriptions {
        shared.reset(words.size)
        for word in words { shared.add_one(@holders[word]) }
        for size, among in by_size {
          best[at] = max(best[at] else 0, 200 * shared.highest(among) / (size + words.size))
        }
      }
    }

    for words in batch {
      for word in words { @holders[word] = 0 }
    }
  }

  best
}
