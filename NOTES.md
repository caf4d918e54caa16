# Notes

## What must always hold

1. A record under any hold loses nothing, in any version.
2. Detail that a sweep has removed survives in no version, and in none of the service's files,
   indexes or computed fields.
3. One late sweep leaves exactly the same values as sweeping every day would have.
4. No stored detail is lost before its step is due, and what remains is always true of the original.
5. A definite match really matches, and a search never leaves out a record that might, unless it's
   withdrawn.
6. A preview changes nothing, and shows what a sweep on that day would do.
7. Only legal staff place and release holds, and only records officers decide what fades.
8. Searches don't show a record's case, subject, holds or age, which could link it to a fuller
   record. Nor do they show that it has earlier versions.
9. A correction only adds a version. Earlier ones change only by steps that are due.
10. No correction gives a field finer detail than its ranges or prefixes show.
11. No correction frees a record from a hold.
12. A filing with `once` never adds a repeat to its case, even when two are sent at the same moment.
13. A filing gets 200 only if it repeats the record that's named, and then it changes no record.
14. A sweep never fails for lack of memory on data that the service accepted under the same limit.
15. In a full archive, legal staff can log in and place any valid hold until the room for holds runs
    out, whatever researchers are doing.

## Other rules

These are the rules and accepted limits that neither SPEC.md nor README.md gives.

### Forms and values

- Names of forms, fields, events, cases and subjects are 1 to 64 of a-z, 0-9, _ and -. Numbers are
  within 10^15 of 0, in a search too, though a computed total can be larger. A form has up to 200
  fields of 20 steps, and 50 computed fields. A case has up to 200 events, a hold's reason is 1 to
  4,000 bytes, and a record or a correction is sent in up to 128 KiB.
- A form that has records keeps its fields' names, kinds and order. Its steps can be retimed or
  added, and its computed fields changed, for old records too. To switch a step off, time it from an
  event that never happens.
- Bands begin at multiples of their width. A text that's shorter than a prefix stays whole.
- A field that's left out is blank. A blank meets no condition, and counts as 0 in a computed field.
  Erasing hides that a field was blank, so an erased value is always a possible match, even in a
  record that has nothing else left.

### When detail fades

- A step is due on its day. Years and months are added before days, and stop at a short month's end,
  so a year after 29 February is 28 February. A field takes its last step that's due, even if an
  earlier one is still waiting for its event.
- Days are in UTC, by the machine's clock, and a sweep begins whenever its date changes, even if
  it's put back. A clock that's set far ahead, even for seconds, may fade records early, for good.
- An event may be dated in the future, redated or withdrawn. That never brings detail back, but it
  does put off a step that today's sweep has yet to apply. So can correcting a case or a `filed_on`.
- There's no grace period. A record that's filed, dated or corrected as overdue, as by a mistyped
  year, stays whole only until a sweep reaches it. That's the next midnight, or within seconds if a
  sweep is running. Nor is a sweep tied to the preview before it.
- Asking for a sweep while one of today's is still waiting to start returns that one, whose `by`
  stays whoever asked first. Its report counts a record once, however many versions it has.
- After an outage, the service catches up before it takes a request. If that fails, as on a full
  disk, it logs that, serves anyway, and retries the sweep until it's done. Once a whole day has had
  no sweep, corrections and changes to forms and events get 503 `sweep_late` until one has reached
  every record. Holds and filings don't wait.

### What a sweep doesn't remove

- Cases, subjects and `filed_on` never fade, in any version, and not even a correction removes one.
  So cases and subjects should be opaque numbers, and a name or a tax number belongs in a field.
- Detail survives wherever it's repeated. Nothing fades a hold's reason, and a field such as the tax
  on an income needs steps of its own. Officers and legal staff can always see `filed_on` and a
  case's events, so a date field that repeats one fades only for researchers.
- Removed detail may be in the files until its sweep has `finished_at`. A sweep can't reach a copy
  of the data folder, or disk blocks that the files no longer use, so expire backups and encrypt the
  disk.

### Holds

- A hold on a case or a subject covers records that are filed later, and may be placed before there
  are any. Like the lists of records, it goes by a record's present case and subject. So a hold on a
  subject misses a record of that subject's case that has no `subject`, until a correction adds it,
  and one that had already been corrected to another subject.
- A hold wins over a step that's due but that no sweep has applied, since a loss can't be undone.
  But it doesn't stop the clock. The first sweep after the last hold is released applies all that's
  then due.
- A hold doesn't freeze events or computed fields. An officer can still withdraw a held case's
  event, of which no history is kept, or drop a computed field, which held records then no longer
  show.
- A full disk can refuse a hold with 507, and once there's room a sweep may get there first.
  Restoring a backup loses the holds that were placed since, and the service sweeps as it starts.

### Corrections

- Each accepted correction adds a version, even if it repeats the present values. Nothing but the
  versions' values records which fields it touched. A `null` gets 400, unless it's for a field or
  the subject.
- If a field shows a range or a prefix in any version, a new value for it is cut to that detail
  before it's saved, even under a hold or in a case where nothing is due. Otherwise it stays whole.
  A band that stops short at 10^15 or -10^15 may fit several steps, and then the finest counts.
- A well-formed correction gets 409 with the first of these that applies:
  - `stale`: its `version` isn't the present one.
  - `held`: it would withdraw a held record, or take the record out of any hold in force, even if
    another would still cover it. This goes by the holds on the record before the correction.
  - `erased`: it names an erased field, even to blank it.
  - `too_large`: the record would have over 20 versions, or the new one over 128 KiB of text in its
    fields, counted in UTF-8 after any cutting.
- A withdrawn record is still shown, listed, held, previewed and faded. It can be reinstated, or
  corrected and left withdrawn, even under a hold.

### Filing with `once`

- A filing is compared with what each version still shows, even if a step is overdue. It may repeat
  one whose ranges, prefixes and erased fields could have come from it, whether a sweep or a
  correction cut them. So an old batch that has faded gets 409 and not 200, and a version that's all
  erased may be repeated by any values.
- The lowest id that a filing surely repeats gets it 200, even if it may also repeat a lower one.
- A `once` that's `null` gets 400.

### Idempotency keys

- A filing or a correction that's repeated with an idempotency key gets 409 `already_done`, and not
  the first reply, since neither that nor a hash of the request is kept. So does a different one
  under that key, which isn't saved. That goes for a filing with `once` too, but one that isn't
  filed leaves its key unused.
- An account may use 100,000 keys in a day. The next gets 429 `too_many`.
- Keys take memory. In a full archive an officer can still redate or withdraw an event, or retime a
  step, but not with a key. From 68% of the memory limit, a logout or a new password gets 507 if it
  has one. From 70%, a hold's release or a request for a sweep is carried out as if it had none.

### Searches

- Searches and counts use a record's present version alone, with all the detail that a hold has
  spared. Texts are compared exactly, including their capitals.
- Conditions are judged one at a time. So a record may be `possible` under conditions on a computed
  field and its inputs that couldn't all hold together.
- A researcher who repeats a search sees when a record arrives, changes or is withdrawn, and which
  records fade on the same day, and may guess at holds and cases from that.
- A record's id is random, and lists of records go by id, so they aren't in the order of filing. But
  an old record may have an id that begins with the moment when it was entered. Researchers can tell
  which of those were entered together, and guess that one which is overdue is held.

### Accounts

- An account has one role, and an admin can't see records. But an admin can add an account in any
  role, so has to be trusted. Disabling an account is for good. If no admin can be trusted, start
  the service with a new `ADMIN_NAME`, and have that one disable the rest.

### Time and memory

- A page of a preview may take up to an hour, and one of a search, or a count, up to 30 s.
- Other writes wait while a new step reads all of its form's records, or a filing with `once`
  searches its case. After 30 s, either gets 422. A filing with no subject reads the whole case, so
  a large batch of those takes minutes.
- From 70% of the memory limit, a sweep waits between its batches for the searches, counts and
  previews that are running. From 80%, counting requests, researchers get 503. So does a
  researcher's request of over 4 KB while other such requests are using what's spare.
- With memory nearly used up, a large filing may get 503 even if it's a repeat. So may a record's
  history or preview, if its versions come to megabytes, or if it has a few versions and its form is
  among the largest.
