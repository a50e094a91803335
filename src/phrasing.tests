table Word | is_filler: Bool {
  oak      | false
  sunny    | false
  garden   | false
  brick    | false
  stove    | false
  patio    | false
  the      | true
}

type Descriptions = List<List<Word>>
type Few = Descriptions where it.size <= 6

fn slow_percent(ours: Descriptions, theirs: Descriptions) -> Int? {
  var found = List<Int>()
  for one in ours {
    for other in theirs {
      left = Set.of(one.filter(word => not word.is_filler))
      right = Set.of(other.filter(word => not word.is_filler))
      if left.is_empty() or right.is_empty() { continue }
      found.push(200 * left.intersection(right).size / (left.size + right.size))
    }
  }

  found.max()
}

fn check_against_every_pair(all: [Descriptions]) {
  var vocabulary = Vocabulary.new(), phrasings = List<Phrasing>()
  for descriptions in all {
    written = descriptions.map(words => words.map(word => word.name).join(" "))
    phrasings.push(vocabulary.read(written.map(text => text[..])))
    expect vocabulary.percents_shared(phrasings[phrasings.size - 1], phrasings.map(it => it))
      == all[..phrasings.size].map(earlier => slow_percent(earlier, descriptions))
  }
}

test "the percentage is that of the best pair of descriptions" (all: List<Few>) {
  check_against_every_pair(all.map(it => copy it[..]))
}

test "the best may be anywhere among a great many" {
  var many: Descriptions = List.filled(130, [Word.oak, Word.sunny])
  many[each(0, 63, 64, 127, 128, 129)] = [Word.oak, Word.stove, Word.patio]
  few: Descriptions = [[Word.stove, Word.patio, Word.brick]]
  check_against_every_pair([few, many, few])
}
