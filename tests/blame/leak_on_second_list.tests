// Slots that a tree or a table owns, and that are also on a list that refers to them.
import ../support/reports { messages }
import ../support/samples { draw }
import ../support/stores { Store }

// Item 1's left child should be item 0.
fn tree() -> Store {
  Store([
    ("h.head", [1]),
    ("item.left", [-1, -1, -1]),
    ("item.right", [-1, 2, -1]),
    ("item.back", [1, -1, 1]),
    ("h.first", [0]),
    ("item.after", [1, 2, -1]),
    ("h.last", [2]),
  ])
}

fn hash_table(heads: List<Int>, count: Int) -> Store {
  Store([("bucket.head", heads), ("h.first", [0]), ("item.after", [1, -1]), ("h.count", [count])])
}

test "a tail that's only wrong because of a leak is in the leak's finding" {
  expect tree().suspects() == [["item[1].left"]]
}

test "a chain isn't called empty if its head leads to a slot" {
  expect messages(tree().inspect())
    .has("h.last is item[2], but the chain from h.first starts at item[0], which is leaked")
}

test "nor if that slot is free" {
  freed = tree().and_column("h.free", [0])
  expect messages(freed.inspect())
    .has("h.last is item[2], but the chain from h.first starts at item[0], which is free")
}

test "a length that's only wrong because of a leak is in the leak's finding" {
  expect hash_table([0, -1], count: 2).suspects() == [["bucket[1].head"]]
}

test "one that's wrong in any case is a finding of its own" {
  expect hash_table([0, 1], count: 3).suspects() == [["h.count"]]
  expect hash_table([0, -1], count: 3).suspects() == [["bucket[1].head"], ["h.count"]]
  expect tree().changed("h.last", 0, 1).suspects() == [["item[1].left"], ["h.last"]]
}

test "the list's length doesn't keep an emptied root or bucket from being suspected" {
  rootless = Store([
    ("h.head", [-1]),
    ("item.left", [-1, 0, -1]),
    ("item.right", [-1, 2, -1]),
    ("h.first", [0]),
    ("item.after", [1, 2, -1]),
    ("h.count", [3]),
  ])

  expect rootless.blames("h.head")
  expect hash_table([-1, 1], count: 2).blames("bucket[0].head")
}

test "whichever link is damaged, a second list's right records change no suspect" {
  for seed in u64(0)..200 {
    sample = draw(seed, :plain)
    if not sample.store.columns.has("h.first") { continue }
    for link in sample.links() {
      for value in [-1, 99] + sample.used + sample.free {
        damaged = sample.store.changed(link.column, link.index, value)
        expect damaged.suspects() == damaged.without("h.last").without("h.count").suspects()
        expect not messages(damaged.inspect()).any(text => text.ends_with("from h.first is empty"))
      }
    }
  }
}

test "a total along links that refer is in the leak's finding too" {
  index = Store([("bucket.head", [0, 1, -1]), ("item.next", [1, 2, -1]), ("item.size", [3, 2, 1])])

  expect Store { ..index, role: :refers }.suspects() == [["bucket[2].head"]]
}

test "a count along links that refer doesn't account for a leak that it never reaches" {
  ring =
    Store([("bucket.head", [0, -1]), ("h.first", [0]), ("item.after", [0, -1]), ("h.count", [2])])

  expect ring.suspects() == [["bucket[1].head"], ["h.count"]]
}
