# Notes

## Open questions

- **What if a hold arrives after a step fell due, but before a sweep applied it?** "A held record
  loses nothing" and "a late sweep equals daily sweeps" then disagree. The hold wins, since a loss
  can't be undone. The values agree again at the first sweep after its release, unless the step was
  put off meanwhile. To keep this rare, the service sweeps every midnight, and catches up after an
  outage before it takes a request.
- **Should an overdue record get a grace period?** It gets none. One that's filed or dated as
  overdue, as by a mistyped year, fades at the next midnight, or within seconds if a sweep is
  running. Nor is a sweep tied to the preview before it. The alternative is to spare whatever
  changed in the last day.
- **Should a hold also freeze a case's events and a form's computed fields?** It only freezes the
  stored values. An officer can still withdraw a held case's event, of which no history is kept, or
  drop a computed field, which held records then no longer show.
- **Does a hold stop the clock?** We take it that it doesn't. Steps that fell due under a hold are
  applied by the first sweep after the last hold is released.
- **Which records are "related"?** Those of one case, or of one subject (a taxpayer). A hold names a
  record, a case or a subject. One on a subject misses a record of that subject's case that was
  filed without a `subject`, which can't be added later. These references never fade, so they should
  be opaque numbers, and a name or a tax number belongs in a field.
- **Should a record go once all of its fields are erased?** We keep it, since a search that left it
  out would claim to know that it didn't match.
- **Should a record's `filed_on` fade?** We take it that it shouldn't, since steps are timed from
  it, as they are from a case's events. Officers and legal staff can always see those dates, so a
  date field that repeats one can't really fade. Researchers see neither.
- **Should records that have time-based ids get new ones?** Ids are now random. An earlier one
  begins with the moment when its record was entered, to the microsecond, and that never fades.
  Researchers see ids, so can tell which of those records were entered together, and guess that one
  which is overdue is held. We keep those ids, since holds and clients name them.
- **Do backups count as the service's files?** We take it that they don't. A sweep can't reach a
  copy of the data folder, or disk blocks that the files no longer use, so expire backups and
  encrypt the disk. Restoring a backup also loses the holds that were placed since, and the service
  sweeps as it starts.

## What must always hold

1. A record under any hold loses nothing.
2. Detail that a sweep has removed survives in none of the service's files, indexes or computed
   fields.
3. One late sweep leaves exactly the same values as sweeping every day would have.
4. No detail is lost before its step is due, and what remains is always true of the original.
5. A definite match really matches, and a search never leaves out a record that might.
6. A preview changes nothing, and shows what a sweep on that day would do.
7. Only legal staff place and release holds, and only records officers decide what fades.
8. Searches don't show a record's case, subject, holds or age, which could link it to a fuller
   record.

## Other rules

- Days are in UTC, by the machine's clock. A clock that's set far ahead fades records early, for
  good. A sweep begins whenever the clock's date changes, even if it's put back.
- A step is due on its day. Years and months are added before days, and stop at a short month's end,
  so a year after 29 February is 28 February.
- A field takes its last step that's due, even if an earlier one is still waiting for its event.
- Values only change in a sweep. A record that's filed or dated as already overdue stays whole until
  a sweep reaches it.
- An event may be dated in the future, redated or withdrawn. That never brings detail back, but it
  does put off a step that today's sweep has yet to apply.
- Asking for a sweep while one of today's is still waiting to start returns that one, whose `by`
  stays whoever asked first.
- Removed detail may be in the files until its sweep has `finished_at`.
- If catching up fails at the start, as on a full disk, the service logs that and serves anyway. The
  sweep is retried until it's done. A full disk can refuse a hold too, with 507, and once there's
  room the sweep may get there first.
- When memory is full, sweeps and holds go on, but filings and new event dates are refused.
- Once a whole day has had no sweep, changes to forms and events get 503 `sweep_late` until one has
  reached every record. Holds and filings don't wait.
- Once a form has records, it keeps its fields' names, kinds and order, and what each step keeps.
  Steps can be retimed or added, and computed fields changed, for old records too. To switch a step
  off, time it from an event that never happens.
- A record can't be edited or deleted, and a released hold stays on file.
- A hold on a case or a subject covers records that are filed later, and may be placed before there
  are any. Held records are searched with all the detail that they still have.
- Bands begin at multiples of their width. A text that's shorter than a prefix stays whole. Texts
  are compared exactly, including their capitals.
- A field that's left out is blank. A blank meets no condition, and counts as 0 in a computed field.
  Erasing hides that a field was blank, so an erased value is always a possible match.
- Conditions are judged one at a time. So a record may be `possible` under conditions on a computed
  field and its inputs that couldn't all hold together.
- Nothing fades a hold's reason, or a field that repeats what another has lost, such as the tax on
  an income. Give such a field steps of its own.
- A record's id is random, and lists of records go by id, so they aren't in the order of filing.
- A researcher does see what a hold has spared. One who repeats a search also sees when a record
  arrives, and which records fade on the same day, and may guess at holds and cases from that.
- An account has one role, and an admin can't see records. But an admin can add an account in any
  role, so has to be trusted.
- An admin can disable any account but their own, for good. If no admin can be trusted, start the
  service with a new `ADMIN_NAME`, and have that one disable the rest.
- A page of a preview may take up to an hour, and one of a search, or a count, up to 30 s.
- A filing that's repeated with an idempotency key gets 409 `already_done`, and not the record's id,
  since no hash of the request is kept. So does a different filing under that key, which isn't
  saved.
- Names of forms, fields, events, cases and subjects are 1 to 64 of a-z, 0-9, _ and -. Numbers are
  within 10^15 of 0, in a search too, though a computed total can be larger. A form has up to 200
  fields of 20 steps, and 50 computed fields. A case has up to 200 events, and a record is sent in
  up to 128 KiB.
