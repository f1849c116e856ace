// What an inspection found.

pub module

import ./core/checks/caches { Cache }
import ./core/checks/totals { Total, Truth }
import ./core/checks/trees { Balance }
import ./core/checks/truths { Truths }
import ./core/census
import ./core/drawing
import ./core/faults { Faults }
import ./core/grouping { Group, group }
import ./core/long_lists { LongLists }
import ./core/structure { BrokenAt, Cell, Structure }
import ./core/survey { Survey }

pub type SlotClass = census.SlotClass
pub type Kind = faults.Kind
pub type Slot = structure.Slot
pub type Place = structure.Place

const consequences_drawn = 2
const suspects_listed = 4

// One broken rule.
pub data Fault { kind: Kind, slot: Slot, message: Text }

// A fault, with the others that it probably led to.
pub type Finding {
  pub readonly cause: Fault,
  pub readonly consequences: List<Fault>,
  // The fields that are likeliest to be damaged. There are several if the evidence is even, and
  // none if there isn't any, as for a slot that was never freed.
  pub readonly suspects: List<Place>,
  focus: List<Size>,
  suspect_cells: List<Cell>,
  broken_link: BrokenAt?,
}

// The findings begin with the earliest damage: faults in links come before faults in values.
pub type Report {
  pub readonly findings: List<Finding>,
  survey: Survey,
  long_lists: LongLists,
  faults: ProofOnly<List<faults.Fault>>,
}
  claim every finding in @findings { finding.is_within(@survey) }

fn Finding.is_within(self, survey: Survey) -> Bool {
  drawing.can_draw(survey, @focus, @suspect_cells)
}

internal fn Report.new(take survey: Survey, found: Faults) -> Report {
  proved require found.are_about(survey.structure)
  claim never panics
  claim identical(result.survey, survey) and identical(result.faults, found.all)

  // No fault is lost or repeated, and one that has a known cause is shown as a consequence.
  claim result.findings.sum(finding => 1 + finding.consequences.size) == found.all.size
  claim every fault in found.all {
    result.shows(fault.kind, fault.slot, fault.cause is not none)
  }

  groups = group(found)
  var findings = List<Finding>()
  for at, each in groups {
    invariant findings.size == at and every i in 0..at {
      findings[i].is_within(survey) and findings[i].is_for(groups[i], found, survey.structure)
    }

    // Each finding has as many faults as its group.
    invariant findings.sum(finding => 1 + finding.consequences.size)
      == groups[..at].sum(done => 1 + done.consequences.size)

    findings.push(finding_for(each, found, survey))
  }

  long_lists = if findings.is_empty() { LongLists.empty() } else { LongLists(survey.structure) }

  Report { findings, survey, long_lists, faults: proof_only(found.all) }
}

fn finding_for(group: Group, found: Faults, survey: Survey) -> Finding {
  proved require found.are_about(survey.structure) and group.cause < found.all.size
  proved require every number in group.consequences { number < found.all.size }
  claim never panics
  claim result.is_within(survey) and result.is_for(group, found, survey.structure)

  structure = survey.structure
  cause = found.all[group.cause]
  guesses = cause.guesses + group.consequences.flat_map(number => found.all[number].guesses)
  suspect_cells = Set.of(found.likeliest(cause) + guesses).keys()
  prove structure.has_cells(guesses)
  prove structure.has_cells(suspect_cells)
  var focus: List<Size> = [cause.slot]
  if cause.other_slot is some(slot) { focus.push(slot) }
  for cell in cause.suspects + guesses { focus.push(cell.slot) }
  if group.consequences.first_where(number => found.all[number].is_loss()) is some(number) {
    focus.push(found.all[number].slot)
  }

  for number in group.consequences.first_items(consequences_drawn) {
    focus.push(found.all[number].slot)
  }

  Finding {
    cause: named(cause, structure),
    consequences: group.consequences.map(number => named(found.all[number], structure)),
    suspects: suspect_cells.map(cell => structure.place(cell)),
    focus,
    suspect_cells,
    broken_link: cause.broken_link(),
  }
}

fn named(fault: faults.Fault, structure: Structure) -> Fault {
  require fault.slot < structure.links.size
  claim never panics
  claim result.is_at(fault.kind, fault.slot, structure)

  Fault { kind: fault.kind, slot: structure.name(fault.slot), message: fault.message }
}

// Whether the structure keeps all of its rules.
pub fn Report.is_sound(self) -> Bool { @findings.is_empty() }

// Returns the class of each slot in the pool of this name, by index.
pub fn Report.classes(self, pool_name: Str) -> [SlotClass] {
  claim never panics except [unknown_pool]
  claim any pool in @survey.structure.pools {
    pool.name == pool_name and result == @survey.census.classes[pool.first..pool.first + pool.size]
  }

  @classes_in(
    @survey.structure.pools.find_where(pool => pool.name == pool_name) else unknown_pool()
  )
}

fn unknown_pool() -> never { panic("no pool has that name") }

fn Report.classes_in(self, number: Size) -> [SlotClass] {
  pool = @survey.structure.pools[number]
  @survey.census.classes[pool.first..pool.first + pool.size]
}

// Draws the slots around one of this report's findings, as lines of text.
pub fn Report.draw(self, finding: Finding) -> Text {
  claim never panics except [foreign_finding]
  claim terminates

  if not finding.is_within(@survey) { foreign_finding() }
  drawing.draw(@survey, @long_lists, finding.focus, finding.suspect_cells, finding.broken_link)
}

fn foreign_finding() -> never { panic("the finding is from another report") }

// Returns a count of each pool's classes, and then the findings with their drawings. It says how
// much the limits have left out. `"{report}"` gives the same, with the default limits.
pub fn Report.describe(self, max_findings: Size = 10, max_consequences: Size = 5) -> Text {
  claim never panics
  claim terminates

  pools = @survey.structure.pools
  verdict = if @is_sound() { "sound" } else { @findings.size.with_noun("finding", "findings") }
  var lines: List<Text> = ["{pools[0].name}: {verdict}"]
  for number in 1..pools.size {
    lines.push("  {pools[number].name}: {class_counts(@classes_in(number))}")
  }

  for number, finding in @findings.first_items(max_findings) {
    lines.append(["", "{number + 1}. {finding.cause.message}"])
    for line in details(finding, max_consequences) { lines.push("   {line}") }
    lines.push("")
    for line in @draw(finding).lines() { lines.push("   {line}".trim_end()) }
  }

  if @findings.size > max_findings {
    lines.append(["", "… and {(@findings.size - max_findings).with_commas()} more"])
  }

  lines.join("\n")
}

pub Report is Shown {
  fn text(self) -> Text {
    claim never panics
    claim terminates

    @describe()
  }
}

fn class_counts(classes: [SlotClass]) -> Text {
  counts = SlotClass.all.filter_map(class => {
    count = classes.count(each => each == class)
    if count == 0 { none } else { "{count.with_commas()} {class.name.replace("_", " ")}" }
  })

  if counts.is_empty() { "no slots" } else { counts.join(", ") }
}

fn details(finding: Finding, limit: Size) -> List<Text> {
  var lines = List<Text>()
  if not finding.suspects.is_empty() {
    shown = finding.suspects.first_items(suspects_listed).map(place => "{place}").join(" or ")
    others = finding.suspects.size - suspects_listed
    rest = if others > 0 { " or {others.with_noun("other", "others")}" } else { "" }
    lines.push("Likely damage: {shown}{rest}")
  }

  if not finding.consequences.is_empty() { lines.push("Consequences:") }
  for fault in finding.consequences.first_items(limit) { lines.push("- {fault.message}") }
  if finding.consequences.size > limit {
    lines.push("- … and {(finding.consequences.size - limit).with_commas()} more")
  }

  lines
}

// ## Words for claims

// Whether the report has each total that's wrong by its amounts' true values, and as a consequence
// if only its parts make it wrong.
internal spec fn Report.shows_totals(self, caches: [Cache]) -> Bool {
  every truths: Truths {
    if truths.hold(caches, @survey) and truths.allow(@faults) {
      every at, cache in caches {
        if cache is :total(rule) { @shows_total(rule, truths.of(at)) }
      }
    }
  }
}

spec fn Report.shows_total(self, rule: Total, truth: Truth) -> Bool {
  every slot in 0..@survey.structure.links.size {
    if rule.is_wrong(@survey, truth, slot) {
      @shows(:wrong_total, slot, rule.follows_parts(@survey, slot, truth.amount(slot)))
    }
  }
}

// Whether the report has each slot whose sides' true heights differ by more than 1.
internal spec fn Report.shows_imbalances(self, balances: [Balance]) -> Bool {
  every balance in balances {
    if balance is :by_height(rule) {
      every truth: List<Size?> {
        if rule.has_heights(@survey, truth) {
          every slot in 0..@survey.structure.links.size {
            if rule.is_broken_at(@survey, slot, truth) { @shows(:out_of_balance, slot, false) }
          }
        }
      }
    }
  }
}

// Whether the report is about this structure, and has put each of its slots in the right class.
internal spec fn Report.is_about(self, structure: Structure) -> Bool {
  identical(@survey.structure, structure) and @survey.census.is_right_for(structure)
}

// Whether a finding has this fault among its consequences, or else as its cause, if that will do.
spec fn Report.shows(self, kind: Kind, slot: Size, is_consequence: Bool) -> Bool {
  any finding in @findings {
    (not is_consequence and finding.cause.is_at(kind, slot, @survey.structure))
      or any fault in finding.consequences { fault.is_at(kind, slot, @survey.structure) }
  }
}

spec fn Finding.is_for(self, group: Group, found: Faults, structure: Structure) -> Bool {
  @cause.is_for(group.cause, found, structure)
    and @consequences.size == group.consequences.size
    and every at, number in group.consequences {
      @consequences[at].is_for(number, found, structure)
    }
}

spec fn Fault.is_for(self, number: Size, found: Faults, structure: Structure) -> Bool {
  found.all.get(number) is some(fault) and @is_at(fault.kind, fault.slot, structure)
}

spec fn Fault.is_at(self, kind: Kind, slot: Size, structure: Structure) -> Bool {
  @kind == kind and structure.is_named(slot, @slot)
}
