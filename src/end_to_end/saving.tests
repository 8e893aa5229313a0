// A change reaches the day's file, or the manager is told, whatever goes wrong.
import server/scenarios {
  HostProcess, becomes_true, power_loss, read_file, set_disk_fault, start_command, wait,
}
import ../samples { campus, diesel, engine }
import ./machine {
  friday_page, launch, on_friday, press, quit, saved_plan, screen, with_friday_planned,
}

test "a tenth of a second after a change, it survives a signal or a power cut" with scenarios {
  with_friday_planned(() => {
    app = launch(on_friday, "Engine")
    app.type_text("lll ")
    wait(100ms)
    match each(0..3) {
      0 => app.signal(:term)
      1 => app.signal(:kill)
      else => power_loss()
    }

    _ = app.wait_for_exit(10s)
    quit(launch(on_friday, "Cost 4,050.00"))
  })
}

test "a change that's typed just before q is saved" with scenarios {
  with_friday_planned(() => {
    app = launch(on_friday, "Engine")
    app.type_text("j q")
    expect app.wait_for_exit(5s) == 0 and saved_plan() == campus([engine("###"), diesel("#")])
  })
}

test "a change that's typed just before s doesn't wait for the search to be saved" with scenarios {
  with_friday_planned(() => {
    app = launch(on_friday, "Engine")
    app.type_text("jos")
    wait(30ms)  // That's long enough for a save, and too short for autosave's timer.
    power_loss()
    expect saved_plan() == campus([engine("###"), diesel("X")])
  })
}

test "a change that's still waiting to be saved survives a hangup" with scenarios {
  with_friday_planned(() => {
    app = launch(on_friday, "Engine")
    app.type_text("j ")
    wait(10ms)
    expect saved_plan() == campus([engine("###"), diesel("")])
    app.signal(:hup)
    _ = app.wait_for_exit(10s)
    expect saved_plan() == campus([engine("###"), diesel("#")])
  })
}

test "a change that's still waiting to be saved survives the loss of the terminal" with scenarios {
  with_friday_planned(() => {
    app = launch(on_friday, "Engine")
    app.type_text("j ")
    wait(10ms)
    expect saved_plan() == campus([engine("###"), diesel("")])
    if each(false, true) { app.close_output() }
    app.close_input()
    expect app.wait_for_exit(10s) is not none
    expect saved_plan() == campus([engine("###"), diesel("#")])
  })
}

test "a failed save is shown, and tried again" with scenarios {
  with_friday_planned(() => {
    app = launch(on_friday, "Engine")
    set_disk_fault(:full)
    press(app, "j ", "Not saved")
    set_disk_fault(:ok)
    expect becomes_true(5s, () => not screen(app).contains("Not saved"))
    expect saved_plan() == campus([engine("###"), diesel("#")])
    quit(app)
  })
}

test "a plan that can't be saved is printed at the end" with scenarios {
  with_friday_planned(() => {
    app = launch(on_friday, "Engine")
    set_disk_fault(:full)
    app.type_text("j q")
    expect app.wait_for_exit(5s) == 1 and app.terminal_output().contains(`"name": "Diesel"`)
    expect saved_plan() == campus([engine("###"), diesel("")])
  })
}

test "whatever fails, the file has the old plan or the new, and success means the new"
    with scenarios {
  has_pause = each(false, true)  // With a pause the timer saves it, and without one, main does.
  with_friday_planned(() => {
    exit_code = simulate(() => {
      app = start_command(on_friday, has_terminal: true)
      app.type_text("j ")
      if has_pause { wait(1s) }
      app.type_text("q")
      app.wait_for_exit(10m)
    })

    is_new = saved_plan() == campus([engine("###"), diesel("#")])
    expect is_new or (exit_code != 0 and saved_plan() == campus([engine("###"), diesel("")]))
  })
}

// Either an export or the timer saves the change.
fn change_and_undo(is_exported: Bool) -> HostProcess {
  app = start_command(on_friday, has_terminal: true)
  _ = becomes_true(5s, () => screen(app).contains("Engine"))
  app.type_text(if is_exported { "j x" } else { "j " })
  if not is_exported { wait(60ms) }
  app.type_text("uq")
  app
}

test "whatever fails, success means that an undo was saved too" with scenarios {
  is_exported = each(false, true)
  with_friday_planned(() => {
    exit_code = simulate(() => change_and_undo(is_exported).wait_for_exit(10m))
    is_undone = saved_plan() == campus([engine("###"), diesel("")])
    expect is_undone or (exit_code != 0 and saved_plan() == campus([engine("###"), diesel("#")]))
  })
}

test "an undo is saved after an export that failed once it had replaced the plan" with scenarios {
  with_friday_planned(() => {
    exit_code = simulate(replay: "error(Disk.close, 2, failed(other))", () => {
      change_and_undo(is_exported: true).wait_for_exit(10m)
    })

    expect read_file(friday_page) is none  // So the fault did hit the plan's save.
    expect exit_code == 0 and saved_plan() == campus([engine("###"), diesel("")])
  })
}
