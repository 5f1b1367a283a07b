// Lists of claims' ids.

// Keeps the first of each id, in order.
pub fn distinct(ids: [Size]) -> List<Size> {
  claim every id: Size { result.has(id) == ids.has(id) }
  claim every later, id in result {
    every earlier in 0..later { result[earlier] != id }
  }

  var seen = Set<Size>(), found = List<Size>()
  for at, id in ids {
    invariant every one: Size {
      seen.has(one) == ids[..at].has(one) and found.has(one) == seen.has(one)
    }

    if seen.add(id) { found.push(id) }
  }

  found
}
