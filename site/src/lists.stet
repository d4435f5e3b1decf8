// What the prelude's lists lack.

// The known items, and then those of `more` that aren't among them.
pub fn union<T: Equal + Copy>(known: [T], more: [T]) -> List<T> {
  claim every it: T { result.has(it) == (known.has(it) or more.has(it)) }

  known + more.filter(it => not known.has(it))
}
