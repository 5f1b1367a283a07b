// A sum is at most another, if each of its terms is covered by its own one of the other's.
pub proof fn sum_within<A: Exact, B: Exact>(
  few: [A],
  few_id: fn(A) -> Int,
  f: fn(A) -> Int,
  many: [B],
  many_id: fn(B) -> Int,
  g: fn(B) -> Int,
) {
  require every later, x in few {
    every earlier in 0..later { few_id(few[earlier]) != few_id(x) }
  }

  require every x in few {
    f(x) <= 0 or any y in many { many_id(y) == few_id(x) and f(x) <= g(y) }
  }

  require every y in many { g(y) >= 0 }
  decreases few.size
  claim few.sum(f) <= many.sum(g)

  last = few.last() else return
  rest = few[..few.size - 1]
  if many.find_where(y => many_id(y) == few_id(last) and f(last) <= g(y)) is some(at) {
    others = many.without(at)

    sum_within(rest, few_id, f, others, many_id, g)
  } else {
    sum_within(rest, few_id, f, many, many_id, g)
  }
}

// A sum that's at most another, term by term, still is with one term left out of both.
pub proof fn sum_le_apart_from<T: Exact>(xs: [T], at: Int, f: fn(T) -> Int, g: fn(T) -> Int) {
  require 0 <= at < xs.size and every x in xs { f(x) <= g(x) }
  claim xs.sum(f) - f(xs[at]) <= xs.sum(g) - g(xs[at])

  sum_le(xs.without(at), f, g)
}
