// Follows the links of a count or a tail, and sums up the slots that they lead to.
import ../blame { Blame }
import ../edges { Edges }
import ../structure { Cell, Pool, Structure }
import ../sums { Sum }
import ../survey { Survey }
import ../trail { Trail }

// What's found by following links from a slot.
pub data Summary {
  sum: Sum? = Sum {},  // It's none after an overflow.
  trail: Trail = :clear,
  last: Size? = none,    // Only a single chain with no cycle has a last slot.
  source: Size? = none,  // A slot that has put a wrong number into the sum.
}

fn Summary.add(edit self, other: Summary) {
  @sum = if @sum is some(mine) and other.sum is some(more) { mine.plus(more) } else { none }
  @trail = @trail.join(other.trail)
  @source = @source else other.source
}

// Adds what comes after it, and so has the last slot.
fn Summary.append(edit self, rest: Summary) {
  @add(rest)
  @last = rest.last
}

// The slots of a cycle share one summary, which is kept under one of them.
pub data Summaries { cycle_of: List<Size>, of_cycles: List<Summary> }

fn Summaries.at(self, slot: Size) -> Summary { @of_cycles[@cycle_of[slot]] }

pub spec fn Summary.fits(self, size: Int, blame: Blame) -> Bool {
  blame.covers(@trail) and (@last else -1) < size and (@source else -1) < size
}

pub spec fn Summaries.fit(self, size: Int, blame: Blame) -> Bool {
  @cycle_of.size == size
    and @of_cycles.size == size
    and (every cycle in @cycle_of { cycle < size })
    and every summary in @of_cycles { summary.fits(size, blame) }
}

internal fn members_pool(structure: Structure, entry: Size) -> read Pool {
  proved require structure.has_links(entry)
  claim never panics

  structure.pools[structure.link_type(entry).1]
}

// What one slot adds to a sum.
pub data Part { sum: Sum?, is_wrong: Bool = false }

// The links that a rule goes along, and what each of their pool's slots adds to a sum.
pub type Route {
  pool: read Pool,
  along: [Size],
  parts: [Part]?,  // They go by index in the pool. Without them, each slot adds 1.
  pub readonly edges: Edges,
  pub readonly is_chain: Bool,
}
  claim if @parts is some(all) { all.size == @pool.size }

internal fn Route.new(survey: Survey, entry: Size, along: [Size], parts: [Part]?) -> Route {
  proved require survey.structure.has_links(entry)
    and along.all(field => survey.structure.has_links(field))
  proved require if parts is some(all) { all.size == members_pool(survey.structure, entry).size }
  claim never panics
  claim result.edges.size == survey.structure.links.size
  claim along.size == 1 or not result.is_chain

  Route {
    pool: members_pool(survey.structure, entry),
    along,
    parts,
    edges: survey.graph_of(along),
    is_chain: along is [next] and not survey.structure.fields[next].is_list,
  }
}

// Adds to a summary what one of the pool's slots gives by itself.
fn Route.add_slot(self, slot: Size, blame: Blame, edit summary: Summary) {
  proved require @pool.has(slot) and slot < @edges.size and @allows(summary, blame)
  claim never panics
  claim @allows(summary, blame)

  part = if @parts is some(all) { all[slot - @pool.first] } else { Part { sum: Sum.of(1) } }
  source = if part.is_wrong { slot } else { none }
  summary.add(Summary { sum: part.sum, trail: blame.trail(slot, @along), source })
  if @is_chain and @edges.successors(slot).is_empty() { summary.last = slot }
}

pub spec fn Route.allows(self, summary: Summary, blame: Blame) -> Bool {
  summary.fits(@edges.size, blame) and (@is_chain or summary.last is none)
}

// Sums up what each slot leads to, taking a shared slot once for each way to it. It's all worked
// out from the far end, since walking each list would take quadratic time if many of them had run
// into one.
pub fn Route.summarize_all(self, blame: Blame) -> Summaries {
  claim never panics
  claim result.fit(@edges.size, blame)
  claim @is_chain or result.of_cycles.all(summary => summary.last is none)

  cycles = @edges.cycles()
  var summaries = List.filled(@edges.size, Summary {})
  for slot in cycles.order {
    invariant every summary in summaries { @allows(summary, blame) }

    if not @pool.has(slot) { continue }
    cycle = cycles.start_of[slot]
    var summary = summaries[cycle]
    @add_slot(slot, blame, edit summary)
    for target in @edges.successors(slot) {
      invariant @allows(summary, blame)

      if cycles.start_of[target] != cycle { summary.append(summaries[cycles.start_of[target]]) }
    }

    summaries[cycle] = summary
  }

  Summaries { cycle_of: cycles.start_of, of_cycles: summaries }
}

internal fn Summaries.from_entry(self, survey: Survey, entry: Cell, blame: Blame) -> Summary {
  proved require entry.slot < survey.structure.links.size
    and @fit(survey.structure.links.size, blame)
  claim never panics
  claim result.fits(survey.structure.links.size, blame)
  claim result.last is none or @of_cycles.any(summary => summary.last is not none)

  var whole = Summary { trail: blame.trail(entry.slot, [entry.field]) }
  for link in survey.structure.links_in(entry) {
    if survey.is_current(entry.slot, link) { whole.append(@at(link.to)) }
  }

  whole
}

// Takes each slot that an entry leads to once. That's a search for each holder, so only the header,
// of which there's one, may ask for it.
internal fn Route.summarize_once(self, survey: Survey, entry: Cell, blame: Blame) -> Summary {
  proved require entry.slot < @edges.size and @edges.size == survey.structure.links.size
  claim never panics
  claim @allows(result, blame)

  firsts = survey.structure.links_in(entry)
    .filter(link => survey.is_current(entry.slot, link))
    .map(link => link.to)
  var whole = Summary { trail: blame.trail(entry.slot, [entry.field]) }
  for slot in @edges.territories(firsts).order {
    if @pool.has(slot) { @add_slot(slot, blame, edit whole) }
  }

  whole
}
