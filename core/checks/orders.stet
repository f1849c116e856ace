// The rules of order, and the pairs of keys that they compare.
import ../blame { Blame }
import ../structure { Cell, Structure }
import ../survey { Survey }
import ../trail { Trail }

pub table Order  | wording: Str {
  increasing     | "less than"
  non_decreasing | "at most"
  decreasing     | "greater than"
  non_increasing | "at least"
}

pub fn Order.allows(self, earlier: i128, later: i128) -> Bool {
  match self {
    :increasing => earlier < later
    :non_decreasing => earlier <= later
    :decreasing => earlier > later
    :non_increasing => earlier >= later
  }
}

// Either each link leads to a later key, or the two fields are a search tree's left and right.
pub type Shape = along(List<Size>) | search_tree(Size, Size)

pub data Ordering { key: Size, order: Order, shape: Shape }

pub fn Ordering.fits(self, structure: Structure) -> Bool {
  structure.has_numbers(@key) and match @shape {
    :along(fields) => fields.all(field => structure.leads_to(field, @key))
    :search_tree(left, right) => structure.leads_to(left, @key) and structure.leads_to(right, @key)
  }
}

internal fn Ordering.allows(self, survey: Survey, earlier: Size, later: Size) -> Bool {
  proved require survey.structure.has_numbers(@key)
    and survey.structure.has_field(earlier, @key)
    and survey.structure.has_field(later, @key)
  claim never panics

  @order.allows(@key_of(survey, earlier), @key_of(survey, later))
}

internal fn Ordering.key_of(self, survey: Survey, slot: Size) -> i128 {
  proved require survey.structure.has_numbers(@key) and survey.structure.has_field(slot, @key)
  claim never panics

  survey.structure.number(Cell { slot, field: @key })
}

// Two slots whose keys have to be in order, and the suspect links between them.
pub data Pair {
  earlier: Size,
  later: Size,
  trail: Trail,
  // If their link would be the one that closes a ring, but that ring is broken, this is where.
  ring_break: Cell? = none,
}

pub spec fn Pair.has_keys(self, structure: Structure, key: Size) -> Bool {
  structure.has_field(@earlier, key) and structure.has_field(@later, key)
}

pub spec fn Pair.fits(self, structure: Structure, key: Size, blame: Blame) -> Bool {
  @has_keys(structure, key) and blame.covers(@trail)
}
