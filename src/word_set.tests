test "it agrees with a sorted list" (words: List<Word>) {
  var set = WordSet.new(), sorted = words.sorted(), visited = List<Word>()
  sorted.dedup()
  for word in words { set.add(word) }
  for word in set.rising() { visited.push(word) }

  expect visited == sorted and set.is_empty() == words.is_empty()
  for word in 0..page_words {
    expect set.has(word) == words.has(word)
    expect set.numbered_from(1000).number(word) == 1000 + sorted.count(other => other < word)
  }
}

test "the next word that another set lacks is found from either end" (
  words: List<Word>,
  others: List<Word>,
) {
  var set = WordSet.new(), other = WordSet.new()
  for word in words { set.add(word) }
  for word in others + words[..words.size / 2] { other.add(word) }

  lacking = words.filter(word => not other.has(word))
  expect set.next_not_in(other, lowest: true) == lacking.min()
  expect set.next_not_in(other, lowest: false) == lacking.max()
}
