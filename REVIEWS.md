# Reviews

## 2027-01-07, at 0deb76d

### Bugs, worst first

**1. A sweep that bands many small numbers fills memory and never finishes. Holds and logins then
fail.**

- Input: start with `STET_MEMORY=200M`. Define a form with the numbers `f0` to `f99`, each with the
  step `{"event": "closed", "keep": {"band": 10000}}`. File 200,000 records in `c1`, with 52340 in
  every fifth field from `f0`, and 0 in the rest. All get 201, so memory isn't full. Date `closed`
  2020-01-01, and `POST /sweeps`.
- Right answer: the sweep finishes with all 200,000 faded, and a hold gets 201. NOTES.md says that
  "when memory is full, sweeps and holds go on", and README.md said that a sweep then finishes.
- What it did: the sweep stopped at 147,576, and each retry logged "memory is full, so nothing was
  saved". A researcher's count of `f0` equal to 52340 still gave 52,424 definite. `POST /holds` got
  507. After a restart the sweep went on to 199,836, taking detail that could no longer be held, and
  stopped again. Now legal staff's `POST /login` got 507 too. A second restart changed nothing. With
  `STET_MEMORY=400M` it reached every record.
- Filing until the first 507 (246,188 records) stopped the sweep at 28,236, even after a restart.
  Another archive, of zeros that took 90 MB of the 200, was swept in full.

**2. Sending a batch again takes minutes once its case has many corrected records.**

- Input: with the ticket's form `tax`, file 20,000 records in `c1`, each with a subject and an
  income of its own. Correct each one's case to `c2`. Send the batch again to `c2` with `once`, a
  filing at a time.
- Right answer: 20,000 replies of 200 in seconds. Each subject has one record, and README.md gave
  1 ms for that, even in a case of a million. Before the corrections, the batch took 7 s.
- What it did: the replies were right, but took 447 s, or 22 ms each. A sample was as slow after
  correcting a value instead of the case.

**3. With memory full, a few small records of the largest form stop the preview.**

- Input: start with `STET_MEMORY=200M`. Define a form of 200 numbers with names of 64 characters,
  each with bands of 2, 4 and so on to 2^20, timed from an event with as long a name. Give it 50
  computed fields that add all 200. File 300 records of 999999999999999s, correct each one's subject
  twice, and date the event 2020-01-01. File texts of 20 KB under another form until one gets 507.
  Then `GET /preview?limit=1`.
- Right answer: 200 and a page. NOTES.md allows a refusal only for a record whose versions come to
  megabytes, and these have three versions of 200 numbers.
- What it did: 503 "the service is low on memory right now", each time. A sweep of the same data
  finished, so its losses couldn't be previewed. Without the corrections, or with 100 numbers of one
  step each, the preview worked.

### For the owner to decide

NOTES.md or README.md admits each of these. I saw each one, and it could hurt a user.

- An old batch that has faded gets 409 `may_repeat`, where the ticket asks for 200. And one record
  that's all erased gets 409 for every new return of its form, case and subject that's sent with
  `once` and no `filed_on`. A client that takes 409 for "already there" would drop them.
- A filing with `once` that's retried under its idempotency key gets 409 `already_done`, and no id.
  So does a different filing under that key, which isn't saved.
- With no subjects, sending 20,000 records of one case again took 220 s. Filing them took 14 s.
- A hold on a subject didn't spare a record of that subject's case that had no `subject`, nor one
  that had been corrected to another subject before the hold. Both were erased.
- An officer can withdraw a held case's event.
- A record filed with the year 2006 for 2026 was erased by the next sweep, with no time to notice.
- Restoring a copy of the data folder lost a later hold, and the next sweep erased what it had held.
- A value that's quoted in a hold's reason stays in the files after its field is erased.

### Tried, and found sound

All on the built server:

- Filings like those of the ticket's eight cases, each role, and a stranger.
- Blank against empty text, NUL, accents in two spellings, half a surrogate pair, repeated keys, and
  odd numbers and dates. No refused text reached the log or the files.
- Eight clients sending one batch with `once`, through 15 kills, and through writes that failed at a
  limit on file size. No id that was given out was lost, and no filing got two.
- Data from the build before `once`. An earlier version was found as a repeat, and then swept from
  the files.
- A journal cut short after a clean stop. The server refused to start, and said why.
- Negative and outermost bands, leap days, the years 0 and 9999, prefixes of emoji, and searches at
  their edges.
- Placing and releasing holds, searches and sweeps with memory full of texts, and 134 accounts.

I didn't try a wrong clock, a real midnight or a disk that's really full.

## 2027-01-08, at 96e6985

The code is the same as in the review above, so its three bugs are still open.

### Bugs, worst first

Each of these needs a full memory, and breaks the rule in NOTES.md that "when memory is full, sweeps
and holds go on". Unlike bug 1 above, none needs a sweep that makes the data larger.

Each starts afresh, with `STET_MEMORY=200M`. Define `tax`, whose `income` becomes a band of 10000
two years after `closed` and is erased after ten, and whose `address` keeps a prefix of 3 after two.
File an income of 52340 in `c1`, and date its `closed` 2010-01-01. Then file addresses of 1,500
letters in `c2`, one at a time, until one gets 507. That takes about 67,000.

**1. With memory full, a hold is refused if its reason is a few paragraphs long. The sweep then
erases what it would have held.**

- Input: `POST /holds` on the case `c1`, with a `reason` of 2,000 letters. Then `POST /sweeps`.
- Right answer: 201, and the income stays exact. A reason may have 4,000 bytes.
- What it did: 507 "there's no room to save it", each time. The sweep ran, and erased the income.
  Nothing tells legal staff that a shorter reason would do, though one of 1,300 letters got 201.
  Refusals began at 1,350 letters, or at just 500 with an `idempotency-key`. Those sizes were the
  same with limits of 100M and 1G, and a restart didn't help.

**2. With memory full, about 3,000 more holds stop both holds and sweeps.**

- Input: before filling memory, also date `closed` 2020-01-01 in `c2`. After it, hold the subjects
  `s0`, `s1` and so on, each with a reason of 1,000 letters.
- Right answer: the holds get 201. At the least, sweeps go on, and here one would free most of the
  memory.
- What it did: after 3,020 holds, even one with the reason "appeal" got 507, and so did
  `POST /sweeps`. A restart that day changed nothing. At the real midnight no sweep began, and the
  log said that "daily sweep" was stuck. 90 s later, all 66,846 overdue addresses were still
  definite matches, and `/healthz` gave 200. A restart on the new day did sweep, before it took any
  request, so the refused hold couldn't be placed first. That left 26 MB in use.
- With reasons of 200 letters it took about as many holds, and about 42,000 with a limit of 1G.

**3. With memory full, a researcher's searches make legal staff's holds fail.**

- Input: as one researcher, keep sending `POST /forms/tax/search?limit=1000` with `{}` on 32
  connections. Meanwhile place 100 holds with the reason "appeal", 50 ms apart.
- Right answer: every hold gets 201. If something has to give way, it's the searches.
- What it did: every search got 200, and 80, 70 and 41 of the holds got 507, in three runs. With 8
  connections, 4, 1 and 0 did, and with 2, none. Nor did any in a run where the searches had begun
  before memory was full, and the filings had stopped sooner, at 64,864.

**4. Minor: under a limit of 100 MB, nobody can log in once memory is full.**

- Input: fill memory with `STET_MEMORY=100M`, and then `POST /login` as legal staff.
- Right answer: 200, since without a session they can't place a hold.
- What it did: 503 each time, even after a restart, while sweeps went on. The log warns of this and
  asks for 112 MB, but README.md and NOTES.md give no least limit. With 200M and 1G, logins worked.

### For the owner to decide

I saw each of these, and it could hurt a user. NOTES.md admits all but the last. The first two were
in a scenario test, with a simulated clock and disk.

- A clock that was ten years ahead for just 5 s erased an income that had no step due for ten
  months.
- A full disk refused a hold with 507. Once there was room, the sweep banded that case's income.
- A held record's banded income was corrected to 61777, and only 60000 to 69999 was saved.
- An officer dropped a computed field, and a held record no longer showed it.
- A name that was filed as a `subject` by mistake stayed in the files after a correction and a
  sweep. Nothing can remove it.
- An officer who gives each filing an idempotency key gets 429 `too_many` after 100,000 in a day,
  with no other explanation. That's the server library's limit, but a large batch can reach it.

### Tried, and found sound

On the built server, but for the last:

- A real midnight, on servers that were idle, in the middle of a sweep, paused, stopped and full.
  Each applied that day's steps and not the next's, spared a held case, and cleaned its files.
- 30 sweeps with holds and corrections racing them, each with a kill or a SIGTERM, 14 of those
  before it had finished. No held version changed, the reports' counts of faded records were right,
  and the files had just those of the marked texts that some version still showed.
- 100 random forms against a model of my own, comparing previews on and just before due days, and
  1,000 paged searches and counts.
- Pages of the largest records, of 20 versions and of records with 10,000 holds. Cursors beside a
  withdrawn record. Misspelled, null and doubled parts of steps, scopes and searches.
- Data from two builds before corrections, and going back to them, which was refused. A data folder
  behind a link or swapped while in use, and a second server on the same folder.
- Odd account names and passwords, and old sessions after a new password, a logout and a kill.
- In a scenario test, a clock put back by 2 hours or 20 days while a sweep was waiting.

I didn't try a disk that's really full.
