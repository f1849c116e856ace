// A slot that's marked free, but isn't on its pool's free list.
import inspector { Report, Snapshot, header }
import ../support/reports { all_suspects, consequences, outline }
import ../support/samples { draw }
import ../support/stores { Store, place }

// Item 1 was taken, and its mark wasn't cleared.
fn slab(free_count: Int = 1) -> Store {
  store = Store([
    ("item.is_vacant", [0, 1, 1]),
    ("h.free", [2]),
    ("item.next_free", [-1, -1, -1]),
    ("h.free_count", [free_count]),
  ])

  Store { ..store, kind: :all_in_use }
}

test "the mark is suspected if the free list's count is right" {
  expect slab().suspects() == [["item[1].is_vacant"]]
}

test "the free list is suspected if its count is short of the slot" {
  expect slab(free_count: 2).suspects() == [["item[2].next_free"]]
}

// Items 2 and 3 each start a free list, and item 1 is on neither.
fn inspect_two_free_lists(is_spare_counted: Bool) -> Report {
  var snapshot = Snapshot("h")
  items = snapshot.pool("item", 4, null: -1)
  snapshot.all_in_use(items)
  snapshot.free_mark(items, "is_vacant", at => at > 0)
  next_free = snapshot.link(items, "next_free", :frees, items, _ => -1)
  free = snapshot.link(header, "free", :frees, items, _ => 2)
  spare = snapshot.link(header, "spare", :frees, items, _ => 3)
  snapshot.count(snapshot.number(header, "free_count", _ => 1), free, along: [next_free])
  if is_spare_counted {
    snapshot.count(snapshot.number(header, "spare_count", _ => 1), spare, along: [next_free])
  }

  snapshot.inspect()
}

test "with two free lists, the mark is only suspected if both are counted" {
  expect outline(inspect_two_free_lists(is_spare_counted: true))
    == ["not_listed_free at item[1]: item[1].is_vacant"]
  expect outline(inspect_two_free_lists(is_spare_counted: false))
    == ["not_listed_free at item[1]: "]
}

test "the links that refer to the slot are in the mark's finding" {
  store = Store([
    ("item.is_vacant", [0, 1, 0, 1]),
    ("h.free", [3]),
    ("item.next_free", [-1, -1, -1, -1]),
    ("h.free_count", [1]),
    ("h.first", [0]),
    ("item.after", [1, 2, -1, -1]),
    ("item.before", [-1, 0, 1, -1]),
  ])

  expect Store { ..store, kind: :all_in_use }.suspects() == [["item[1].is_vacant"]]
}

test "each wrong mark is a finding, even if an old free link joins their slots" {
  store = slab().changed("item.is_vacant", 0, 1).and_column("item.next_free", [1, 2, -1])
  expect store.suspects() == [["item[0].is_vacant"], ["item[1].is_vacant"]]
}

test "a bad free link that lost nothing is a finding of its own" {
  expect slab().changed("item.next_free", 2, 9).suspects()
    == [["item[2].next_free"], ["item[1].is_vacant"]]
}

test "the free list is suspected too, if the slot would be leaked without its mark" {
  store = Store { ..slab().and_column("h.head", [0]), kind: :plain }
  expect store.suspects() == [["item[1].is_vacant", "item[2].next_free"]]
  expect Store { ..store, kind: :arena }.suspects() == [["item[1].is_vacant"]]
}

test "what the slot keeps in use, or is counted by, is in the mark's finding too" {
  var snapshot = Snapshot("h")
  items = snapshot.pool("item", 2, null: -1)
  (names, fonts) = (snapshot.pool("name", 2), snapshot.pool("font", 1))
  snapshot.all_in_use(items)
  snapshot.free_mark(items, "is_vacant", at => at == 1)
  free = snapshot.link_list(header, "free", :frees, items, _ => [])
  snapshot.count(snapshot.number(header, "free_count", _ => 0), free)
  snapshot.link(items, "name", :owns, names, at => at)
  font = snapshot.link(items, "font", :shares, fonts, _ => 0)
  snapshot.ref_count(snapshot.number(fonts, "users", _ => 2), [font])
  report = snapshot.inspect()
  expect outline(report) == ["not_listed_free at item[1]: item[1].is_vacant"]
  expect consequences(report) == ["leaked at name[1]", "wrong_ref_count at font[0]"]
}

test "any slot in use that's marked free is one finding, whose only suspect is the mark" {
  for seed in u64(0)..300 {
    sample = draw(seed, :all_in_use)
    expect sample.store.inspect().is_sound()
    for slot in sample.used {
      expect sample.store.changed("item.is_vacant", slot, 1).suspects()
        == [[place("item.is_vacant", slot)]]
    }
  }
}

test "no damage to the free list gets the mark of a slot that it lost suspected" {
  for seed in u64(0)..300 {
    sample = draw(seed, :all_in_use)
    marks = sample.free.map(slot => place("item.is_vacant", slot))
    for value in [-1, 99] + sample.used + sample.free {
      stores = [sample.store.changed("h.free", 0, value)]
        + sample.free.map(slot => sample.store.changed("item.next_free", slot, value))
      for store in stores {
        expect not all_suspects(store.inspect()).has_any(Set.of(marks))
      }
    }
  }
}
