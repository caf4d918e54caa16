import runtime
import time { Date }
import server/scenarios
import /src/form { Field, Form }
import /src/record { Record }
import /src/scene {
  ann, close_case, correct, file_return, new_record, open_archive, tax_return, with_server,
}

// Files a record of about 100 KB.
fn file_in(edit state: State, memory: Memory) {
  before = copy state
  state.records.insert("{state.records.size()}", Record {
    form: "f",
    case: "c",
    subject: none,
    filed_on: Date { year: 2020, month: 1, day: 1 },
    values: [:text("a".repeat(100_000))],
  })

  admit(before, edit state, memory, for_key: 0)
}

test "filings that measured memory at the same moment don't each take the last of the room" {
  var state = State {}
  state.forms.put("f", Form { fields: [Field { name: "a", kind: :text }] })
  memory = Memory { limit: 100_000_000, lasting: 64_750_000, with_requests: 64_750_000, added: 0 }
  for _ in 0..2 { file_in(edit state, memory) }
  expect file_in(edit state, memory) fails error.Error { status: 507, .. }
}

// Of 200 MB.
fn in_use(percent: Int, ledger: Ledger) -> Memory {
  lasting = percent * (2 << 20)
  Memory { limit: 200 << 20, lasting, with_requests: lasting, added: ledger.bytes_added() }
}

fn holds_that_fit(edit ledger: Ledger, percent: Int, reason: HoldReason) -> Int {
  var count = 0
  loop {
    admit_hold(edit ledger, in_use(percent, ledger), reason) catch _ { return count }
    count += 1
  }
}

test "the room for holds is the same whatever else is in use, and is new each time that the archive fills" {
  var state = State {}
  state.forms.put("f", Form { fields: [Field { name: "a", kind: :text }] })
  percent = each(66, 70, 75)
  expect holds_that_fit(edit state.ledger, percent, "a".repeat(4_000)) == 1_166
  expect holds_that_fit(edit state.ledger, percent, "a") == 0

  with_room = in_use(64, state.ledger)
  if each(true, false) {
    file_in(edit state, with_room)
  } else {
    admit_hold(edit state.ledger, with_room, "a")
  }

  expect holds_that_fit(edit state.ledger, percent, "appeal") == 10_362
}

test "holds don't take the last of the memory from an archive that was already too full" {
  var ledger = Ledger()
  expect holds_that_fit(edit ledger, 77, "a") == 0
}

test "a full archive refuses only the officers' changes that add something" with scenarios {
  with_server(() => {
    officer = open_archive()
    id = file_return(officer, "c1", ann)
    close_case(officer, "c1", "2027-01-01")

    runtime.simulate_memory_shortage(true)
    for refused in [
      officer.post("/forms/tax/records", new_record("c1", ann)),
      correct(officer, id, 1, `"case":"c2"`),
      officer.put("/cases/c2/events/closed", `{"on":"2027-01-01"}`),
      officer.put("/forms/other", tax_return),
    ] {
      expect refused.status() == 507
      expect refused.body == `{"error":"memory","message":"there's no room to save it"}`
    }

    expect officer.post("/forms/tax/records", new_record("c1", ann + `,"once":true`)).status()
      == 200
    expect correct(officer, id, 2, `"case":"c2"`).text_at("error") == "stale"
    close_case(officer, "c1", "2027-02-01")
    expect officer.put("/forms/tax", tax_return.replace(`"years": 5`, `"years": 4`)).status() == 200
    expect officer.delete("/cases/c1/events/closed").status() == 204
  })
}
