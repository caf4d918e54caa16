import server/scenarios {
  TestClient, becomes_true, checkpoint, count_files_containing, day, kill, move_clock,
  set_disk_fault, start, wait,
}
import ./scene {
  ann, banded_income, close_case, correct, exact_income, file_return, hire, open_archive,
  place_hold, remains, signed_in, tax_return, with_server,
}

with scenarios

test "the service sweeps by itself each midnight, and not at a restart on the same day" {
  with_server(() => {
    officer = open_archive()
    id = file_return(officer, "c1", ann)
    close_case(officer, "c1", "2026-01-01")
    kill()
    start([])
    wait(14h)
    expect remains(officer, id, "income") == exact_income

    wait(1h)
    expect remains(officer, id, "income") == banded_income
    expect count_files_containing("A 2AA") == 0
    expect officer.get("/sweeps").int_at("sweeps.size") == 2
  })
}

test "an outage leaves the same values as daily sweeps, even if a hold follows it at once" {
  with_server(() => {
    (officer, legal) = (open_archive(), hire(:legal))
    id = file_return(officer, "c1", ann)
    close_case(officer, "c1", "2026-03-03")

    if each(false, true) {
      kill()
      move_clock(day * 4)
      set_disk_fault(:slow(100ms))  // so that a sweep in the background would lose the race
      start([])
    } else {
      wait(day * 4)
    }

    _ = place_hold(legal, "case", "c1")
    expect remains(officer, id, "income") == banded_income
    expect becomes_true(1m, () => count_files_containing("A 2AA") == 0)
  })
}

test "if the disk fails while it catches up, it serves anyway, and sweeps once it can" {
  with_server(() => {
    officer = open_archive()
    id = file_return(officer, "c1", ann)
    close_case(officer, "c1", "2026-03-03")
    kill()
    move_clock(day * 4)
    since = checkpoint()
    set_disk_fault(:full)
    start([])
    expect since.was_logged("couldn't catch up")
    expect remains(officer, id, "income") == exact_income

    set_disk_fault(:ok)
    expect becomes_true(5m, () => count_files_containing("A 2AA") == 0)
    expect remains(officer, id, "income") == banded_income
  })
}

type Delay = disk_full | disk_full_at_restart | machine_paused

// Four days go by without a sweep, and the next is yet to run when this returns.
fn miss_sweeps(delay: Delay) {
  match delay {
    :disk_full => {
      set_disk_fault(:full)
      wait(day * 4)
    }
    :disk_full_at_restart => {
      kill()
      move_clock(day * 4)
      set_disk_fault(:full)
      start([])
      wait(1h)
    }
    :machine_paused => move_clock(day * 4)
  }

  set_disk_fault(:ok)
}

type Postponement = withdraw | redate | retime | move

// Returns the reply's status.
fn postpone(officer: TestClient, id: Str, how: Postponement) -> Int {
  reply = match how {
    :withdraw => officer.delete("/cases/c1/events/closed")
    :redate => officer.put("/cases/c1/events/closed", `{"on":"2027-01-01"}`)
    :retime => officer.put("/forms/tax", tax_return.replace(`"years": 1,`, `"years": 2,`))
    :move => correct(officer, id, 1, `"case":"open"`)
  }

  reply.status()
}

test "a late sweep leaves the same values as daily ones, even if a step is put off just before it" {
  set_time_limit(120s)
  with_server(() => {
    officer = open_archive()
    id = file_return(officer, "c1", ann)
    close_case(officer, "c1", "2026-03-03")
    miss_sweeps(each(Delay.all))
    how = each(Postponement.all)
    status = postpone(officer, id, how)
    wait(3m)
    expect remains(officer, id, "income") == banded_income

    // It was told to try again, and now can.
    expect status == 503
    expect postpone(officer, id, how) == if how is :withdraw { 204 } else { 200 }
  })
}

test "the midnight sweeps go on after a clock that was ahead is put right" {
  with_server(() => {
    _ = open_archive()
    move_clock(day * 20)
    wait(1m)
    move_clock(day * -20)
    wait(1m)

    officer = signed_in("officer")
    id = file_return(officer, "c1", ann)
    close_case(officer, "c1", "2026-03-02")
    wait(14h)
    expect remains(officer, id, "income") == exact_income
    wait(1h)
    expect remains(officer, id, "income") == banded_income
  })
}

test "midnight isn't skipped after the clock was briefly on the next day" {
  with_server(() => {
    officer = open_archive()
    move_clock(16h)
    wait(2m)
    move_clock(-16h)
    wait(2m)

    id = file_return(officer, "c1", ann)
    close_case(officer, "c1", "2026-03-02")
    wait(15h)
    expect remains(officer, id, "income") == banded_income
  })
}

test "however wrong the clock was, each later midnight sweeps what's due, and nothing sooner" {
  set_time_limit(120s)
  off_by = each(day * -400, day * -1, -10h, -5m, 5m, 14h + 58m, day, day * 2, day * 20)
  with_server(() => {
    _ = open_archive()
    move_clock(off_by)
    if each(false, true) { start([]) }
    wait(3m)
    move_clock(-off_by)
    wait(3m)

    officer = signed_in("officer")
    ids = ["2026-03-02", "2026-03-03"].map(closed => {
      close_case(officer, closed, closed)
      file_return(officer, closed, ann)
    })

    wait(14h)
    for id in ids {
      expect remains(officer, id, "income") == exact_income
      wait(1h)
      expect remains(officer, id, "income") == banded_income
      wait(23h)
    }
  })
}
