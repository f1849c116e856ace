// Tells what the declared rules would show, if a link or a free list had lost slots.
import ../checks/free_lists { free_shortfall }
import ../checks/rules { Rules }
import ../survey { Survey }

// The sets have fields of links.
pub data Coverage {
  with_tail_or_length: Set<Size>,  // They start a list that has one.
  with_back_link: Set<Size>,       // The slots that they lead to have a link back.
  measured_through: Set<Size>,     // A tail, a count or a total goes along them.
  // For each pool, how many leaked slots its free lists are short of, if that's known.
  free_shortfalls: List<Int?>,
}

internal fn Coverage.new(survey: Survey, rules: Rules) -> Coverage {
  proved require rules.fit(survey.structure)
  claim never panics
  claim result.free_shortfalls.size == survey.structure.pools.size

  lengths = rules.counts.filter(rule => rule.amount is none)
  Coverage {
    with_tail_or_length: Set.of(
      rules.tails.map(rule => rule.entry) + lengths.map(rule => rule.entry)
    ),
    with_back_link: Set.of(rules.answers.flat_map(rule => rule.forwards)),
    measured_through: rules.measured_through(),
    free_shortfalls: List.filled_by(survey.structure.pools.size, pool => {
      free_shortfall(survey, rules.counts, pool)
    }),
  }
}
