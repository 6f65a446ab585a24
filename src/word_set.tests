test "it agrees with a sorted list" (words: List<Word>) {
  var set = WordSet.new(), sorted = words.sorted(), visited = List<Word>()
  sorted.dedup()
  for word in words { set.add(word) }
  set.each(word => visited.push(word))

  expect visited == sorted and set.is_empty() == words.is_empty()
  for word in 0..page_words {
    expect set.has(word) == words.has(word)
    expect set.rank(word) == sorted.count(other => other < word)
  }
}
