import tasks
import server/scenarios {
  becomes_true, checkpoint, count_files_containing, kill, power_loss, set_disk_fault, start, wait,
}
import /src/scene {
  ann, banded_income, close_case, erased, exact_income, file_return, hire, new_hold, new_record,
  open_archive, place_hold, release_hold, remains, signed_in, sweep_now, with_overdue_return,
  with_server,
}

with scenarios

// The start of this postcode can't turn up in a file by chance, as "SW1" can in a password's hash.
// Nor can this income or this date, and the bytes that the store writes for them are valid text.
const marked =
  ann.replace("SW1", "ŠŴĨ").replace("52340", "136745290849918").replace("1980-05-17", "8696-03-22")

const stored_income = "~^|~^|"
const stored_birthday = "\u{1a}~|%"

// It's old enough for its date to become a year.
const marked_and_old = `{"case":"c1","filed_on":"2010-01-01","values":` + marked + `}`

test "a sweep applies the steps that are due, and no others" {
  with_server(() => {
    officer = open_archive()
    ids = ["open", "recent", "year", "old"].map(case => file_return(officer, case, ann))
    close_case(officer, "recent", "2026-03-02")
    close_case(officer, "year", "2026-03-01")
    close_case(officer, "old", "2022-03-01")

    expect sweep_now(officer).int_at("records_faded") == 2
    expect ids.map(id => remains(officer, id, "income"))
      == [exact_income, exact_income, banded_income, erased]
    expect remains(officer, ids[2], "postcode") == `{"state":"prefix","starts_with":"SW1"}`
    expect remains(officer, ids[3], "deductions") == `{"state":"exact","value":1200}`
    expect sweep_now(officer).int_at("records_faded") == 0

    // A later date doesn't bring anything back.
    close_case(officer, "old", "2026-01-01")
    expect sweep_now(officer).int_at("records_faded") == 0
  })
}

test "sweeps are listed in pages, latest first, and say who asked for them" {
  with_overdue_return((officer, _) => {
    for _ in 0..2 { _ = sweep_now(officer) }
    officer_id = signed_in("root").get("/users").text_at("users.1.id")

    var page = officer.get("/sweeps?limit=1")
    for faded in [0, 1] {
      expect page.int_at("sweeps.size") == 1 and page.int_at("sweeps.0.records_faded") == faded
      expect page.text_at("sweeps.0.by") == officer_id
      page = officer.get("/sweeps?limit=1&after={page.text_at("next")}")
    }

    // This one is from the service's start.
    expect page.int_at("sweeps.size") == 1 and page.int_at("sweeps.0.records_faded") == 0
    expect not page.contains(`"by"`) and not page.contains(`"next"`)
  })
}

test "a record loses nothing until its last hold is released" {
  with_server(() => {
    (officer, legal) = (open_archive(), hire(:legal))
    (id, unrelated) =
      (file_return(officer, "c1", ann), file_return(officer, "c2", ann, subject: "t2"))
    holds = [
      place_hold(legal, "record", id),
      place_hold(legal, "case", "c1"),
      place_hold(legal, "subject", "t1"),
    ]
    for case in ["c1", "c2"] { close_case(officer, case, "2020-01-01") }

    last = each(0..3)
    for at, hold in holds {
      if at != last { release_hold(legal, hold) }
    }

    expect sweep_now(officer).int_at("records_held") == 1
    expect remains(officer, id, "income") == exact_income
    expect remains(officer, unrelated, "income") == erased

    release_hold(legal, holds[last])
    _ = sweep_now(officer)
    expect remains(officer, id, "income") == erased
  })
}

test "a hold that races with a sweep keeps all that the record had when it was placed" {
  with_server(() => {
    (officer, legal) = (open_archive(), hire(:legal))
    id = file_return(officer, "c1", ann)
    close_case(officer, "c1", "2020-01-01")
    (_, when_placed) = simulate(
      only: [],
      () => tasks.all(
        () => sweep_now(officer),
        () => {
          expect legal.post("/holds", new_hold("case", "c1")).status() == 201
          remains(legal, id, "income")
        },
      ),
    )

    expect remains(legal, id, "income") == when_placed
  })
}

test "removed detail is in no file, and was never logged" {
  with_server(() => {
    officer = open_archive()
    since = checkpoint()
    keyed = officer.with_header("idempotency-key", "k")
    expect keyed.post("/forms/tax/records", marked_and_old).status() == 201
    expect officer.post("/forms/tax/records", new_record("c1", `{"income":"ŠŴĨA 2AA"}`)).status()
      == 400
    expect officer.post("/forms/tax/records", new_record("c1", `{"income":"8696-03-22"}`)).status()
      == 400
    expect count_files_containing("ŠŴĨA 2AA") > 0
    expect count_files_containing(stored_income) > 0 and count_files_containing(stored_birthday) > 0

    close_case(officer, "c1", "2026-01-01")
    _ = sweep_now(officer)
    expect count_files_containing("A 2AA") == 0 and count_files_containing("ŠŴĨ") > 0
    expect count_files_containing(stored_income) == 0
      and count_files_containing(stored_birthday) == 0

    close_case(officer, "c1", "2020-01-01")
    _ = sweep_now(officer)
    power_loss()
    start([])
    for detail in ["ŠŴĨ", stored_income, stored_birthday, "136745290849918", "8696-03-22"] {
      expect count_files_containing(detail) == 0
      expect since.places_reached(detail).is_empty()
    }
  })
}

// `detail` is how one of the record's values looks in the files.
fn sweep_through_faults(detail: Str) {
  with_server(() => {
    (officer, legal) = (open_archive(), hire(:legal))
    id = officer.post("/forms/tax/records", marked_and_old).text_at("id")
    held = file_return(officer, "c1", `{"income":52340}`)
    _ = place_hold(legal, "record", held)
    close_case(officer, "c1", "2020-01-01")

    begun = simulate(() => {
      reply = officer.post("/sweeps", "")
      wait(1s)
      reply
    })

    expect becomes_true(5m, () => officer.get("/sweeps?limit=1").contains("finished_at"))
    if begun.end is :status(202) { expect remains(officer, id, "postcode") == erased }
    expect (remains(officer, id, "postcode") == erased) == (count_files_containing(detail) == 0)
    expect remains(officer, held, "income") == exact_income
  })
}

test "whatever fails, a sweep that has begun finishes, erases its detail and spares held records" {
  set_time_limit(120s)
  sweep_through_faults("ŠŴĨ")
}

// Searching the files is slow, so one test that looked for all three would try fewer faults.
test "whatever fails, it erases a number and a date too" {
  set_time_limit(120s)
  sweep_through_faults(each(stored_income, stored_birthday))
}

test "a restart isn't held up by each sweep that was asked for" {
  with_server(() => {
    officer = open_archive()
    _ = file_return(officer, "c1", ann)
    set_disk_fault(:slow(100ms))
    _ = tasks.map_index(50, _ => officer.post("/sweeps", ""))
    kill()

    killed_at = Clock.now()
    start([])
    expect Clock.now() - killed_at < 3s
  })
}

type Pause = Int where 0 <= it <= 700
type Pauses = List<Pause> where it.size <= 8

// A sweep takes several syncs, so these pauses put a request at every stage of the one before.
test "however often sweeps are asked for, at most one waits, and each does what was due by then" (
  pauses: Pauses,
) {
  set_time_limit(120s)
  with_server(() => {
    officer = open_archive()
    close_case(officer, "c1", "2020-01-01")
    set_disk_fault(:slow(100ms))
    for pause in pauses + [0] {
      _ = file_return(officer, "c1", ann)
      wait(Duration.from_ms(pause))
      _ = tasks.map_index(3, _ => officer.post("/sweeps", ""))
      listed = officer.get("/sweeps")
      expect listed.int_at("sweeps.size") - listed.body.count("finished_at") <= 2
    }

    _ = file_return(officer, "c1", ann)
    _ = sweep_now(officer)
    expect officer.post("/forms/tax/count", `{"where":{"income":{"from":0}}}`).int_at("definite")
      == 0
    expect count_files_containing("A 2AA") == 0
  })
}

test "a sweep reaches the records of every batch" {
  with_server(() => {
    officer = open_archive()
    for _ in 0..251 { _ = file_return(officer, "c1", ann) }
    close_case(officer, "c1", "2020-01-01")
    expect sweep_now(officer).int_at("records_faded") == 251
  })
}

type Lot = not_due | held | due

// A sweep takes 250 records at a time. Its first batch here has nothing due, its second is all
// held, and the last two are mixed, with a record that's due on each side of where they meet.
fn lot_at(place: Int) -> Lot {
  match place {
    0..=249 => :not_due
    250..=499 => :held
    500 | 749 | 750 => :due
    else => Lot.all[place % 3]
  }
}

test "a sweep passes over nothing, even after batches that change nothing, or a crash between them" {
  set_time_limit(120s)
  with_server(() => {
    (officer, legal) = (open_archive(), hire(:legal))
    filed = List.filled_by(756, n => (file_return(officer, "c{n}", ann), "c{n}")).sorted()
    var due = List<Text>(), held = 0
    for place, (id, case) in filed {
      if lot_at(place) is not :not_due { close_case(officer, case, "2020-01-01") }
      if lot_at(place) is :due { due.push(id) }
      if lot_at(place) is :held {
        _ = place_hold(legal, "record", id)
        held += 1
      }
    }

    set_disk_fault(:slow(100ms))
    path = "/sweeps/{officer.post("/sweeps", "").text_at("id")}"
    if each(false, true) {
      while officer.get(path).int_at("records_held") == 0 { wait(10ms) }
      expect officer.get(path).int_at("records_faded") == 0
      power_loss()
      start([])
    }

    expect becomes_true(1m, () => officer.get(path).contains("finished_at"))
    report = officer.get(path)
    expect report.int_at("records_faded") == due.size and report.int_at("records_held") == held

    found = officer.post("/forms/tax/search?limit=1000", `{"where":{"income":{"equals":52340}}}`)
    expect found.int_at("definite.size") == filed.size - due.size
    expect found.int_at("possible.size") == due.size
      and due.all(id => found.json_at("possible").contains(id))
  })
}

test "a computed field loses what its inputs lose" {
  with_server(() => {
    officer = open_archive()
    id = file_return(officer, "c1", ann)
    expect remains(officer, id, "taxable") == `{"state":"exact","value":51140}`

    close_case(officer, "c1", "2026-01-01")
    _ = sweep_now(officer)
    expect remains(officer, id, "taxable") == `{"state":"range","from":48800,"to":58799}`

    close_case(officer, "c1", "2020-01-01")
    _ = sweep_now(officer)
    expect remains(officer, id, "taxable") == erased
  })
}
