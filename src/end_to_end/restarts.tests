// How the worker carries on after it has been stopped.
import server/scenarios { run_command }
import ../layout { Recipe }
import ../main {
  failure, finish_first_lot, quick_layout, quick_recipe, record_of, rest_first_lot, roll_first_lot,
  start_worker, tell, wait_to_hear, with_worker, wither_first_lot, write_layout,
}

test "a worker that's restarted repeats the orders that stand" with scenarios {
  with_worker(process => {
    roll_first_lot(process)
    process.signal(:term)
    expect process.wait_for_exit(1s) == 143
    expect start_worker().stdout().contains("ROLL L1")
  })
}

test "a lot whose rest ran out while the worker was down is dried, and marked" with scenarios {
  with_worker(process => {
    rest_first_lot(process)
    process.signal(:kill)
    scenarios.wait(20m)
    second = start_worker()
    wait_to_hear(second, "L1 is marked: resting for over 4m")
    expect finish_first_lot(second).missed_timing
  })
}

test "a lot that became ready while the worker was down is marked for its wait" with scenarios {
  recipe = Recipe { ..quick_recipe, wither_min_minutes: 5, ready_minutes: 1 }
  with_worker(layout: quick_layout(recipe: recipe), process => {
    wither_first_lot(process)
    process.signal(:kill)
    scenarios.wait(7m)
    second = start_worker()
    expect second.stdout().contains("ROLL L1")
    expect second.stdout().contains("L1 is marked: ready for over 1m")
  })
}

test "lot numbers go on rising after a restart of an empty factory" with scenarios {
  with_worker(process => {
    rest_first_lot(process)
    _ = finish_first_lot(process)

    // L1 is in the saved state until the next minute's save.
    scenarios.wait(each(0m, 2m))
    scenarios.power_loss()
    second = start_worker()
    tell("basket B1 P1 500")
    wait_to_hear(second, "LOAD B1 into T1 for L2")
    expect record_of("L1").weights.fresh_grams == 10_000
  })
}

test "after a restart, a lot keeps its own recipe and uses the new layout's dryer" with scenarios {
  with_worker(process => {
    roll_first_lot(process)
    process.signal(:kill)
    write_layout(quick_layout(rollers: ["R2"]))
    expect run_command("run f") == failure("the layout leaves out the place where L1 is rolling")

    write_layout(quick_layout(dryers: ["D2"], recipe: Recipe { ..quick_recipe, rest_minutes: 60 }))
    second = start_worker()
    tell("rolled L1")
    wait_to_hear(second, "DRY L1 in D2")
  })
}
