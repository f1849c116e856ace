// Changes each field of each specimen in turn.
import ../support/reports { blames, outline }
import ../support/specimens { Species, specimen }
import ../support/stores { place }

test "the specimens are sound" { expect outline(specimen(each(Species.all)).inspect()) == [] }

test "damage to any one field is one finding, which suspects that field" {
  set_time_limit(120s)
  sound = specimen(each(Species.all))
  var misses = List<Text>()
  for column, values in sound.columns {
    for index in 0..values.size {
      cell = place(column, index)

      // A free list is chained through one of these columns, as a field of its own.
      free_link = cell.replace(".next", ".next_free").replace(".left", ".next_free")
      for value in -2..=15 {
        report = sound.changed(column, index, value).inspect()
        if not (report.is_sound() or blames(report, cell) or blames(report, free_link)) {
          misses.push("{cell} = {value}: {outline(report)}")
        }
      }
    }
  }

  expect misses == []
}
