// A breadth-first search over the links, which finds both what's in use and what's on a free list.
import ./structure { Cell, Link, Role }

pub type Purpose = in_use | free_list

pub table follows(purpose: Purpose, role: Role) -> Bool {
  :in_use    | :owns or :shares => true
  :free_list | :frees           => true
  _          | _                => false
}

// The claims below go by `follows`, so this says what it has to mean.
claim every role: Role {
  follows(:in_use, role) == (role is :owns | :shares)
    and follows(:free_list, role) == (role == :frees)
}

// How a slot was first reached. `via` is none for a slot that the search started from.
pub data Visit { depth: Size, via: Cell? }

pub data Walk {
  visits: List<Visit?>,
  order: List<Size>,  // The slots that were reached, nearest first.
}

// Whether `order` has just the slots that were visited, and each `via` is a link that exists.
pub spec fn Walk.is_within(self, links: [List<Link>]) -> Bool {
  @visits.size == links.size
    and (every slot in @order { slot < @visits.size and @visits[slot] is not none })
    and every slot, visit in @visits {
      if visit is some(found) {
        @order.has(slot)
          and if found.via is some(via) {
            via.slot < links.size and any link in links[via.slot] { link.field == via.field }
          }
      }
    }
}

pub fn Walk.has(self, slot: Size) -> Bool { @visits[slot] is not none }

pub fn Walk.via(self, slot: Size) -> Cell? { try (try @visits[slot]).via }

internal fn walk(links: [List<Link>], is_start: [Bool], purpose: Purpose) -> Walk {
  require is_start.size == links.size
  proved require every list in links {
    every link in list { link.to < links.size }
  }

  claim never panics
  claim terminates
  claim result.is_within(links)
  claim is_exact(result.visits, links, is_start, purpose)

  var visits = List<Visit?>(), order = List<Size>()
  for slot, starts in is_start {
    invariant visits.size == slot

    visits.push(if starts { Visit { depth: 0, via: none } } else { none })
    if starts { order.push(slot) }
  }

  var done = 0
  while done < order.size {
    invariant Walk { visits, order }.is_within(links)
    invariant every visit in visits {
      if visit is some(found) { found.depth <= done }
    }

    invariant every i in 0..done {
      order[i] < links.size and leads_to_visited(links[order[i]], visits, purpose)
    }

    decreases order.size - done + visits.count(visit => visit is none)

    slot = order[done]
    here = visits[slot] else panic("a slot is visited before it's queued")
    spec work_left = order.size + visits.count(visit => visit is none)
    for position, link in links[slot] {
      invariant is_justified(visits, links, is_start, purpose)
      invariant Walk { visits, order }.is_within(links)

      invariant done < order.size and order[done] == slot and visits[slot] == here

      invariant leads_to_visited(links[slot][..position], visits, purpose)
      invariant order.size + visits.count(visit => visit is none) == work_left

      if follows(purpose, link.role) and visits[link.to] is none {
        visits[link.to] = Visit { depth: here.depth + 1, via: Cell { slot, field: link.field } }
        order.push(link.to)
      }
    }

    done += 1
  }

  Walk { visits, order }
}

// A slot was visited if and only if a path leads to it from a start.
pub spec fn is_exact(
  visits: [Visit?],
  links: [List<Link>],
  is_start: [Bool],
  purpose: Purpose,
) -> Bool {
  is_justified(visits, links, is_start, purpose) and every slot, visit in visits {
    visit is none or leads_to_visited(links[slot], visits, purpose)
  }
}

// Every start was visited, and every other slot that was has a path that leads to it.
spec fn is_justified(
  visits: [Visit?],
  links: [List<Link>],
  is_start: [Bool],
  purpose: Purpose,
) -> Bool {
  visits.size == links.size and is_start.size == links.size and every slot, visit in visits {
    if is_start[slot] {
      visit is not none
    } else {
      visit is none or has_nearer_source(slot, visits, links, purpose)
    }
  }
}

spec fn leads_to_visited(links: [Link], visits: [Visit?], purpose: Purpose) -> Bool {
  every link in links {
    if follows(purpose, link.role) { link.to < visits.size and visits[link.to] is not none }
  }
}

// The depth falls with each step back, so a cycle can't vouch for itself.
spec fn has_nearer_source(
  slot: Int,
  visits: [Visit?],
  links: [List<Link>],
  purpose: Purpose,
) -> Bool {
  visits.get(slot) is some(some(visit))
    and visit.via is some(via)
    and via.slot < visits.size
    and via.slot < links.size
    and visits[via.slot] is some(source)
    and source.depth < visit.depth
    and any link in links[via.slot] { link.to == slot and follows(purpose, link.role) }
}
