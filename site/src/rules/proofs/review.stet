// Turns sums over some of a review's lines into sums over all of them.
part of review

pub proof fn sum_of_listed(
  ids: [Size],
  lines: [Line],
  wanted: fn(Line) -> Bool,
  f: fn(Line) -> Int,
) {
  require are_numbered(lines) and lists(ids, lines, wanted)
  require every line in lines { f(line) >= 0 }
  claim ids.sum(id => f(lines[id])) == lines.sum(line => if wanted(line) { f(line) } else { 0 })

  listed = ids.map(id => lines[id])

  sum_within(listed, id_of, f, lines, id_of, line => if wanted(line) { f(line) } else { 0 })
  sum_within(lines, id_of, line => if wanted(line) { f(line) } else { 0 }, listed, id_of, f)
}

spec fn id_of(line: Line) -> Int { line.id }
