// A second copy of the program, or an editor, gets at a day's file while that day is open.
import io
import json
import tasks
import server/scenarios {
  becomes_true, read_file, remove_file, set_disk_fault, start_command, wait, write_file,
}
import ../folder { plan_text }
import ../plan { Plan }
import ../samples { campus, diesel, engine, example_plan }
import ./machine {
  change_day, friday_file, friday_page, launch, on_friday, press, quit, saved_plan, saved_runs,
  screen, with_example, with_friday_planned,
}

const file_changed = "the day's file has changed"

test "of two copies that are started together, just one gets the folder" with scenarios {
  with_friday_planned(() => {
    copies = [0, 1].map(_ => start_command(on_friday, has_terminal: true))
    expect becomes_true(5s, () => copies.any(app => app.exit_code() == 1))
    (winner, loser) = if copies[0].exit_code() is none { (0, 1) } else { (1, 0) }
    expect copies[loser].stderr().contains("another dayplan has that folder open")
    press(copies[winner], "", "Engine")
    quit(copies[winner])
    quit(launch(on_friday, "Engine"))
  })
}

test "a change that another copy saved, in a copy of the folder, isn't saved over" with scenarios {
  with_example(() => {
    first = launch(on_friday, "CHP engine")
    io.rename("plans", "plans.old")
    write_file(friday_file, example_plan)
    change_day(on_friday, "g2000\r", "Cost")

    press(first, " ", "Not saved: {file_changed}")
    first.type_text("q")
    expect first.wait_for_exit(5s) == 1 and first.stderr().contains(file_changed)
    expect first.terminal_output().contains(`"grid_limit_kw": 2500`)
    expect saved_plan().grid_limit_kw == 2000
  })
}

test "of two copies that save one file at the same time, one is told that it has changed"
    with scenarios {
  with_friday_planned(() => {
    first = launch(on_friday, "Engine")
    saved = json.encode(saved_plan())
    io.rename("plans", "plans.old")  // The lock goes with it.
    write_file(friday_file, saved)
    copies = [first, launch(on_friday, "Engine")]
    exit_codes = simulate(only: [], () => tasks.map_index(2, i => {
      copies[i].type_text("g{i}\rq")
      copies[i].wait_for_exit(10m)
    }))

    winner = saved_plan().grid_limit_kw
    expect exit_codes[winner] == 0 and exit_codes[1 - winner] == 1
    expect copies[1 - winner].stderr().contains(file_changed)
  })
}

test "x doesn't save over a file that was edited by hand, and writes no page" with scenarios {
  edited = example_plan.utf8_lossy().replace(`"grid_limit_kw": 2500`, `"grid_limit_kw": 2000`)
  with_example(() => {
    app = launch(on_friday, "CHP engine")
    write_file(friday_file, edited)
    press(app, "x", "Not exported: {file_changed}")
    quit(app)
    expect read_file(friday_page) is none and saved_plan().grid_limit_kw == 2000
  })
}

test "saving resumes by itself once a changed file is moved away" with scenarios {
  with_example(() => {
    app = launch(on_friday, "CHP engine")
    write_file(friday_file, example_plan.utf8_lossy() + "\n")
    press(app, "s", "Not saved: {file_changed}")
    expect screen(app).contains("Cost 7,170.67")

    io.rename(friday_file, "moved.json")
    expect becomes_true(3s, () => not screen(app).contains("Not saved"))
    expect saved_runs() == ["0-24", "6-23", "15-20", ""]
    quit(app)
  })
}

test "a file that's replaced by an exact copy is saved as usual" with scenarios {
  with_example(() => {
    app = launch(on_friday, "CHP engine")
    write_file("copy.json", example_plan)
    io.rename("copy.json", friday_file)
    app.type_text(" ")
    quit(app)
    expect saved_runs()[0] == "1-24"
  })
}

// What can happen while a day is open. All but the first two are done to its file by someone else.
type Step = change | export | edit_figure | empty | restore_first | restore_last | delete
type Steps = List<Step> where it.size <= 10

fn put_file(path: Str, contents: Text?) {
  if contents is some(text) {
    write_file(path, text)
  } else if read_file(path) is not none {
    remove_file(path)
  }
}

test "the file is saved exactly when it's missing, or as this copy last read or wrote it" (
  is_new: Bool,
  steps: Steps,
) with scenarios {
  with_friday_planned(() => {
    var plan = saved_plan()
    first = json.encode(plan)
    var file: Text? = first
    if is_new {
      remove_file(friday_file)
      (plan, file) = (Plan(plan.date), none)
    }

    var last = file, is_unsaved = false
    app = launch(on_friday, "Cost")
    for i, step in steps {
      match step {
        :change => {
          (plan.grid_limit_kw, is_unsaved) = (i + 1, true)
          app.type_text("g{i + 1}\r")
        }
        :export => app.type_text("x")
        :edit_figure => file = plan_text(Plan { ..plan, grid_limit_kw: 2000 })
        :empty => file = ""
        :restore_first => file = first
        :restore_last => file = last
        :delete => file = none
      }

      if step is not :change | :export { put_file(friday_file, file) }
      wait(3s)

      may_save = file is none or file == last
      if may_save and (is_unsaved or step is :export) {
        (file, last, is_unsaved) = (plan_text(plan), plan_text(plan), false)
      }

      expect read_file(friday_file) == file
      expect screen(app).contains("Not saved: {file_changed}") == is_unsaved
      if step is :export {
        expect screen(app).contains("Not exported: {file_changed}") == not may_save
        expect (read_file(friday_page) is not none) == may_save
        put_file(friday_page, none)
      }
    }

    app.type_text("q")
    expect app.wait_for_exit(5s) == if is_unsaved { 1 } else { 0 }
    expect app.terminal_output().contains(`"grid_limit_kw": ` + "{plan.grid_limit_kw},")
      == is_unsaved
    expect read_file(friday_file) == file
  })
}

test "whatever fails, its own saves are never taken for someone else's" with scenarios {
  is_new = each(false, true)
  with_friday_planned(() => {
    if is_new { remove_file(friday_file) }
    app = launch(on_friday, "Cost")
    simulate(
      () => for keys in ["g1\r", "g2\rx", "u"] {
        app.type_text(keys)
        wait(100ms)
      }
    )

    // Some faults end the program, and a signal takes a moment to.
    if app.wait_for_exit(10s) is none {
      app.type_text("g3\r")
      quit(app)
      expect saved_plan().grid_limit_kw == 3
    }

    expect not app.terminal_output().contains("changed")
  })
}

test "a save that a signal interrupts isn't taken for someone else's" with scenarios {
  delay = 20ms * each(0..25)
  with_friday_planned(() => {
    app = launch(on_friday, "Engine")
    set_disk_fault(:slow(50ms))
    app.type_text("j ")
    wait(50ms + delay)
    app.signal(:term)
    _ = app.wait_for_exit(10s)
    expect app.stderr() == "" and saved_plan() == campus([engine("###"), diesel("#")])
  })
}
