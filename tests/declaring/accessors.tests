import inspector { Handle, Snapshot, header }

type Count = Int where 0 <= it <= 5
type Index = Int where -2 <= it <= 7

test "each accessor is called once for each of its own pool's indexes, whatever it returns" (
  size: Count,
  other_size: Count,
  null: Index,
  held: Index,
) {
  var snapshot = Snapshot("heap"), calls = List<List<Int>>.filled(12, [])
  other = snapshot.pool_with_generations("other", other_size, _ => 0)
  pool = snapshot.pool_with_generations("node", size, at => noted(at, edit calls[0], 0), null)
  handle = Handle { index: held, generation: 0 }
  snapshot.link(pool, "a", :owns, other, at => noted(at, edit calls[1], held))
  snapshot.link_list(pool, "b", :owns, pool, at => noted(at, edit calls[2], [Int(held)]))
  snapshot.handle(pool, "c", :shares, other, at => noted(at, edit calls[3], handle))
  snapshot.handle_list(pool, "d", :frees, pool, at => noted(at, edit calls[4], [handle]))
  snapshot.number(pool, "e", at => noted(at, edit calls[5], held))
  snapshot.key(pool, "f", at => noted(at, edit calls[6], "key {at}"))
  snapshot.free_mark(pool, "g", at => noted(at, edit calls[7], at == held))
  snapshot.color(pool, "h", at => noted(at, edit calls[8], at == held))
  snapshot.number_list(pool, "i", at => noted(at, edit calls[9], [Int(held)]))
  snapshot.key_list<Int>(pool, "j", at => noted(at, edit calls[10], [Int(held)]))
  snapshot.link(header, "root", :owns, pool, at => noted(at, edit calls[11], held))
  _ = snapshot.inspect()

  // A sentinel has a generation, but no fields.
  indexes = List.filled_by(size, at => at)
  expect calls == [indexes] + List.filled(10, indexes.filter(at => at != null)) + [[0]]
}

fn noted<T>(index: Int, edit calls: List<Int>, take answer: T) -> T {
  calls.push(index)
  answer
}
