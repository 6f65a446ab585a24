// What it means for a list of objects or of page numbers to have no repeats. This is proof code.

pub spec fn are_distinct<T: Exact>(items: [T]) -> Bool {
  every j in 0..items.size {
    every i in 0..j { items[i] != items[j] }
  }
}
