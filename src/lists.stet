// A term for the claims about lists.

// No item is listed twice.
pub spec fn is_distinct<T: Equal>(items: [T]) -> Bool {
  every k in 0..items.size {
    every i in 0..k { items[i] != items[k] }
  }
}
