// Finds the links in use that refer to a slot that isn't in use.
//
// A fault has to come after its cause, so these links are reported in turns: first those that are
// at fault themselves, and each of the others once the fault that explains it is known.
import ./faults { Fault, Faults }
import ./structure { Cell }
import ./survey { Survey }

pub data Dangling { cell: Cell, to: Size }

pub fn dangling_links(survey: Survey) -> List<Dangling> {
  claim never panics
  claim every link in result {
    survey.structure.has_cell(link.cell) and link.to < survey.structure.links.size
  }

  var found = List<Dangling>()
  for slot in survey.census.in_use.order {
    for link in survey.structure.links[slot] {
      if link.role == :refers and survey.census.classes[link.to] is :free | :leaked {
        found.push(Dangling { cell: Cell { slot, field: link.field }, to: link.to })
      }
    }
  }

  found
}

internal fn Dangling.fault(self, survey: Survey) -> Fault {
  proved require survey.structure.has_cell(@cell) and @to < survey.structure.links.size
  claim never panics
  claim result.is_new_in(survey.structure) and result.kind == :dangling_link

  message = "{survey.structure.place(@cell)} refers to {survey.name_and_class(@to)}"
  Fault { kind: :dangling_link, slot: @cell.slot, message, subject: @cell, suspects: [@cell] }
}

// A link that refers to a lost slot was probably right until then. `losses` has each one's fault.
internal fn report_references_to(
  survey: Survey,
  take losses: Map<Size, Size>,
  edit faults: Faults,
) {
  proved require faults.are_about(survey.structure)
  proved require every _, number in losses { number < faults.all.size }
  claim never panics
  claim faults.keep(old faults.all)
  claim every fault in faults.all[old faults.all.size..] { fault.kind == :dangling_link }

  for link in dangling_links(survey) {
    if losses.get(link.to) is some(loss) { faults.add(Fault { ..link.fault(survey), cause: loss }) }
  }
}
