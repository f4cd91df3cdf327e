// Runs the same steps on the server and on the slow model in src/model.tests.
import server/scenarios { wait }
import ../clients { add_pile, add_supplier, set_up_yard, with_key }
import ../model { Model, Step }
import ../servers { restart_after_power_loss, with_server }

with scenarios

fn compare_with_model(steps: List<Step>) {
  with_server(() => {
    (scale, lab) = (set_up_yard(), with_key("lab"))
    add_supplier("alderney")
    add_pile("east", "top")
    var yard = Model {}
    for number, step in model.opening_stock + steps {
      yard.run(step, "T{number}", scale, lab)
      yard.expect_same_piles()
      yard.expect_same_refused()
    }

    restart_after_power_loss()

    // A wait is in whole milliseconds, and could otherwise end just before a band's edge.
    wait(model.report_time() + 1ms - Clock.now())
    yard.expect_same_reports(lab)
    yard.expect_same_records()
  })
}

type Steps = List<Step> where it.size <= 30

test "the server agrees with a model that follows every kilogram" (steps: Steps) {
  set_time_limit(120s)
  compare_with_model(steps)
}

// Generated lists are mostly short, and a late ticket only matters once there are draws after it.
test "the server agrees with that model through long runs of tickets in any order" {
  set_time_limit(120s)
  compare_with_model(model.random_steps(seed: each(0..12), count: 60))
}

test "the server agrees with that model through long runs with corrections and voids" {
  set_time_limit(120s)
  seed = each(0..12)
  compare_with_model(model.with_corrections(model.random_steps(seed, count: 50), seed + 100))
}

test "the server agrees with that model through long runs with agreed figures" {
  set_time_limit(120s)
  seed = each(20..32)
  steps = model.with_corrections(model.random_steps(seed, count: 40), seed + 100)
  compare_with_model(model.with_figures(steps, seed + 200))
}

test "the server agrees with that model through long runs with refused withdrawals" {
  set_time_limit(120s)
  seed = each(40..48)
  compare_with_model(
    model.with_refused_withdrawals(model.random_steps(seed, count: 30), seed + 100)
  )
}

test "the server agrees with that model through long runs with results and figures taken back" {
  set_time_limit(120s)
  seed = each(50..58)
  compare_with_model(model.with_retractions(model.random_steps(seed, count: 40), seed + 100))
}
