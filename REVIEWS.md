# Reviews

## 2027-01-07, at 0deb76d

### Bugs, worst first

**1. A sweep that bands many small numbers fills memory and never finishes. Holds and logins then
fail.**

- Input: start with `STET_MEMORY=200M`. Define a form with the numbers `f0` to `f99`, each with the
  step `{"event": "closed", "keep": {"band": 10000}}`. File 200,000 records in `c1`, with 52340 in
  every fifth field from `f0`, and 0 in the rest. All get 201, so memory isn't full. Date `closed`
  2020-01-01, and `POST /sweeps`.
- Right answer: the sweep finishes with all 200,000 faded, and a hold gets 201. NOTES.md says that
  "when memory is full, sweeps and holds go on", and README.md said that a sweep then finishes.
- What it did: the sweep stopped at 147,576, and each retry logged "memory is full, so nothing was
  saved". A researcher's count of `f0` equal to 52340 still gave 52,424 definite. `POST /holds` got
  507. After a restart the sweep went on to 199,836, taking detail that could no longer be held, and
  stopped again. Now legal staff's `POST /login` got 507 too. A second restart changed nothing. With
  `STET_MEMORY=400M` it reached every record.
- Filing until the first 507 (246,188 records) stopped the sweep at 28,236, even after a restart.
  Another archive, of zeros that took 90 MB of the 200, was swept in full.

**2. Sending a batch again takes minutes once its case has many corrected records.**

- Input: with the ticket's form `tax`, file 20,000 records in `c1`, each with a subject and an
  income of its own. Correct each one's case to `c2`. Send the batch again to `c2` with `once`, a
  filing at a time.
- Right answer: 20,000 replies of 200 in seconds. Each subject has one record, and README.md gave
  1 ms for that, even in a case of a million. Before the corrections, the batch took 7 s.
- What it did: the replies were right, but took 447 s, or 22 ms each. A sample was as slow after
  correcting a value instead of the case.

**3. With memory full, a few small records of the largest form stop the preview.**

- Input: start with `STET_MEMORY=200M`. Define a form of 200 numbers with names of 64 characters,
  each with bands of 2, 4 and so on to 2^20, timed from an event with as long a name. Give it 50
  computed fields that add all 200. File 300 records of 999999999999999s, correct each one's subject
  twice, and date the event 2020-01-01. File texts of 20 KB under another form until one gets 507.
  Then `GET /preview?limit=1`.
- Right answer: 200 and a page. NOTES.md allows a refusal only for a record whose versions come to
  megabytes, and these have three versions of 200 numbers.
- What it did: 503 "the service is low on memory right now", each time. A sweep of the same data
  finished, so its losses couldn't be previewed. Without the corrections, or with 100 numbers of one
  step each, the preview worked.

### For the owner to decide

NOTES.md or README.md admits each of these. I saw each one, and it could hurt a user.

- An old batch that has faded gets 409 `may_repeat`, where the ticket asks for 200. And one record
  that's all erased gets 409 for every new return of its form, case and subject that's sent with
  `once` and no `filed_on`. A client that takes 409 for "already there" would drop them.
- A filing with `once` that's retried under its idempotency key gets 409 `already_done`, and no id.
  So does a different filing under that key, which isn't saved.
- With no subjects, sending 20,000 records of one case again took 220 s. Filing them took 14 s.
- A hold on a subject didn't spare a record of that subject's case that had no `subject`, nor one
  that had been corrected to another subject before the hold. Both were erased.
- An officer can withdraw a held case's event.
- A record filed with the year 2006 for 2026 was erased by the next sweep, with no time to notice.
- Restoring a copy of the data folder lost a later hold, and the next sweep erased what it had held.
- A value that's quoted in a hold's reason stays in the files after its field is erased.

### Tried, and found sound

All on the built server:

- Filings like those of the ticket's eight cases, each role, and a stranger.
- Blank against empty text, NUL, accents in two spellings, half a surrogate pair, repeated keys, and
  odd numbers and dates. No refused text reached the log or the files.
- Eight clients sending one batch with `once`, through 15 kills, and through writes that failed at a
  limit on file size. No id that was given out was lost, and no filing got two.
- Data from the build before `once`. An earlier version was found as a repeat, and then swept from
  the files.
- A journal cut short after a clean stop. The server refused to start, and said why.
- Negative and outermost bands, leap days, the years 0 and 9999, prefixes of emoji, and searches at
  their edges.
- Placing and releasing holds, searches and sweeps with memory full of texts, and 134 accounts.

I didn't try a wrong clock, a real midnight or a disk that's really full.
