// Tells what the declared rules would show, if a link or a free list had lost slots.
import ../checks/free_lists { free_shortfall }
import ../checks/rules { Rules }
import ../survey { Survey }

pub data Records {
  measured: Set<Size>,  // The fields of the heads that have a tail or a length.
  named: Set<Size>,     // The fields of the heads whose slots have a link back.
  gauged: Set<Size>,    // The fields that a tail, a count or a total is measured through.
  // For each pool, how many leaked slots its free lists are short of, if that's known.
  free_shortfalls: List<Int?>,
}

internal fn Records.new(survey: Survey, rules: Rules) -> Records {
  proved require rules.fit(survey.structure)
  claim never panics
  claim result.free_shortfalls.size == survey.structure.pools.size

  lengths = rules.counts.filter(rule => rule.amount is none)
  Records {
    measured: Set.of(rules.tails.map(rule => rule.entry) + lengths.map(rule => rule.entry)),
    named: Set.of(rules.answers.flat_map(rule => rule.forwards)),
    gauged: rules.gauged(),
    free_shortfalls: List.filled_by(survey.structure.pools.size, pool => {
      free_shortfall(survey, rules.counts, pool)
    }),
  }
}
