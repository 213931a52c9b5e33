import ./beam
import ./samples { case_wheel, scorer_of }

// Returns the work that a search for a list of up to 8 lines is charged.
fn work_for(name: Str) -> Int? {
  wheel = case_wheel(name)
  var guide = some(Guide(try Stand.of(wheel)))
  _ = beam.shortest(scorer_of(wheel), 8, edit guide)
  most_work - (try guide).work_left
}

// The count decides which long lists are found, so a change here changes some wheels' answers.
test "the work of a search is counted exactly" {
  set_time_limit(120s)
  expect work_for("needs_steering") == 34_246_820
  expect work_for("slow_to_give_up") == 501_588_080
}
