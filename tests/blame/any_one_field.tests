// Changes each field of each specimen in turn.
import ../support/reports { outline }
import ../support/specimens { Species, Specimen }

test "the specimens are sound" { expect outline(Specimen(each(Species.all)).inspect()) == [] }

test "damage to any one field is one finding, which suspects that field" {
  set_time_limit(120s)
  sound = Specimen(each(Species.all))
  var misses = List<Text>()
  for (pool, field), values in sound.columns {
    for index in 0..values.size {
      for value in -2..=15 {
        var damaged = copy sound
        damaged.set(pool, field, index, value)
        report = damaged.inspect()
        if report.is_sound() { continue }

        is_suspected = report.findings[0].suspects.any(place => {
          is_same_field =
            place.field == field or (place.field == "next_free" and field is "left" | "next")
          place.slot.pool == pool and (place.slot.index else 0) == index and is_same_field
        })

        if report.findings.size > 1 or not is_suspected {
          misses.push("{pool}[{index}].{field} = {value}: {outline(report)}")
        }
      }
    }
  }

  expect misses == []
}
