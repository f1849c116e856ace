// Puts each slot in its class.
import ./structure { Structure, header_slot }
import ./walk { Walk, is_exact, walk }

pub type SlotClass = reachable | free | leaked | reachable_and_free

pub data Census { in_use: Walk, free_list: Walk, classes: List<SlotClass> }

pub fn take_census(structure: Structure) -> Census {
  claim never panics
  claim terminates
  claim result.in_use.is_within(structure.links) and result.free_list.is_within(structure.links)
  claim result.is_right_for(structure)

  links = structure.links
  free_list = walk(links, List.filled_by(links.size, slot => slot == header_slot), :free_list)
  is_free = List.filled_by(links.size, slot => {
    slot != header_slot and (free_list.has(slot) or structure.is_marked_free[slot])
  })

  is_root = List.filled_by(links.size, slot => match structure.anchors[slot] {
    :loose => false
    :fixed => true
    :unless_free => not is_free[slot]
  })

  in_use = walk(links, is_root, :in_use)
  classes = List.filled_by(links.size, slot => class_for(in_use.has(slot), is_free[slot]))
  Census { in_use, free_list, classes }
}

table class_for(is_reachable: Bool, is_free: Bool) -> SlotClass {
  true  | false => :reachable
  false | true  => :free
  false | false => :leaked
  true  | true  => :reachable_and_free
}

// Each slot has one class, which says whether a path leads to it and whether it's free.
pub spec fn Census.is_right_for(self, structure: Structure) -> Bool {
  slots = range_list(0, structure.links.size)
  @classes.size == slots.size
    and structure.anchors.size >= slots.size
    and is_exact(
      @free_list.visits,
      structure.links,
      slots.map(slot => slot == header_slot),
      :free_list,
    )
    and is_exact(
      @in_use.visits,
      structure.links,
      slots.map(slot => @is_root(structure, slot)),
      :in_use,
    )
    and every slot, class in @classes {
      (class is :reachable | :reachable_and_free) == (@in_use.visits[slot] is not none)
        and (class is :free | :reachable_and_free) == @is_free(structure, slot)
    }
}

spec fn Census.is_free(self, structure: Structure, slot: Int) -> Bool {
  is_listed = @free_list.visits.get(slot) is some(some(_))
  slot != header_slot and (is_listed or structure.is_marked_free.get(slot) == true)
}

spec fn Census.is_root(self, structure: Structure, slot: Int) -> Bool {
  anchor = structure.anchors.get(slot)
  anchor == :fixed or (anchor == :unless_free and not @is_free(structure, slot))
}
