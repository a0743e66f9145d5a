import ./attempt { retrace }
import ./matching { squared_distance }

test "every exhibit is matched by its own dance" (exhibit: Exhibit) {
  attempt = retrace(exhibit.slab())
  expect attempt.is_matched() and attempt.stray_count() == 0
}

test "no exhibit's dance is bent by the edge of the slab" {
  for step in each(Exhibit.all).slab().steps {
    traveled = (step.to.place().point - step.from.place().point).length()
    expect traveled.is_near(F64(step.move.pace), 1.0)
  }
}

test "no print in an exhibit hides another" {
  prints = each(Exhibit.all).slab().prints()
  for i, print in prints {
    for other in prints[..i] { expect squared_distance(print, other) >= 24 * 24 }
  }
}
