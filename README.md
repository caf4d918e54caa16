# Records That Fade

This is an HTTP service for an archive, such as a tax archive, that needs some details for years and
others only briefly. Its records lose detail as they age, and its searches stay honest about what
can no longer be known.

- **Records officers** define forms, and file records under them. Each field of a form can have
  *steps*, such as an exact income becoming a band and later being erased. A record belongs to a
  *case*, whose events time those steps, and may name a *subject*, such as a taxpayer. An officer
  can correct a record, which adds a *version* and keeps what it said before.
- Each midnight, a *sweep* applies the steps that are due, and removes that detail for good.
- **Legal staff** place *holds*, which stop records from fading until the hold is released.
- **Researchers** search what remains. They're told which matches are definite, and which are only
  possible.

## Running it

Build the service, and start it with its first account, which is an admin:

    stet build
    ADMIN_NAME=root ADMIN_PASSWORD='a long password' tmp/main

It listens on 127.0.0.1:8080 and keeps its data in data/, unless you set `HOST`, `PORT` or `DATA`.
Run this example in another shell. It files two old tax returns, holds one of them, sweeps, and then
searches for incomes of 52,000 or more.

```sh
api() { curl -s -X "$2" "127.0.0.1:8080$3" -H "Authorization: Bearer $1" ${4:+--json "$4"}; echo; }
log_in() {
  curl -s 127.0.0.1:8080/login -d "name=$1&password=a+long+password" | sed 's/.*"token":"//; s/".*//'
}

admin=$(log_in root)
for role in officer legal researcher; do
  api $admin POST /users '{"name": "'$role'", "password": "a long password", "role": "'$role'"}'
done
officer=$(log_in officer) legal=$(log_in legal) researcher=$(log_in researcher)

api $officer PUT /forms/tax '{
  "fields": [
    {"name": "income", "kind": "number", "steps": [
      {"event": "closed", "years": 2, "keep": {"band": 10000}},
      {"event": "closed", "years": 50, "keep": "nothing"}]},
    {"name": "deductions", "kind": "number"}],
  "computed": [{"name": "taxable", "add": ["income"], "subtract": ["deductions"]}]}'

for case in c1 c2; do
  api $officer POST /forms/tax/records '{"case": "'$case'", "values": {"income": 52340, "deductions": 1200}}'
  api $officer PUT /cases/$case/events/closed '{"on": "2020-06-30"}'
done

api $legal POST /holds '{"scope": {"case": "c2"}, "reason": "Under appeal"}'
api $officer GET /preview
api $officer POST /sweeps; sleep 1
api $researcher POST /forms/tax/search '{"where": {"income": {"from": 52000}}}'
```

The last line of its output has both records. The held one is a `definite` match, since its income
is still `{"state":"exact","value":52340}`. The other is only `possible`, since its income has
become `{"state":"range","from":50000,"to":59999}`. Its `taxable` is now a range too.

## The API

| Route | Who | What it does |
|-|-|-|
| `PUT /forms/:name` | officer | Defines or revises a form |
| `GET /forms`, `/forms/:name` | officer, legal, researcher | Lists or shows forms |
| `POST /forms/:name/records` | officer | Files `{case, subject?, filed_on?, values, once?}` |
| `POST /records/:id/corrections` | officer | Adds a version, and returns the record |
| `GET /records/:id` | officer, legal | Shows a record's present version, its holds, and when its steps are due |
| `GET /records/:id/versions` | officer, legal | Shows every version, oldest first |
| `GET /cases/:name/records`, `/subjects/:name/records` | officer, legal | Lists related records |
| `PUT`, `DELETE /cases/:name/events/:event` | officer | Dates an event with `{on}`, or withdraws it |
| `GET /cases/:name/events` | officer, legal | Shows a case's events |
| `POST /holds`, `/holds/:id/release` | legal | Holds a `record`, a `case` or a `subject`, or releases it |
| `GET /holds`, `/holds/:id` | officer, legal | Lists or shows holds |
| `GET /preview?on=DATE` | officer, legal | Shows what a sweep would change, and what holds prevent |
| `POST /sweeps` | officer | Begins a sweep now. One also begins each midnight UTC |
| `GET /sweeps`, `/sweeps/:id` | officer, legal | Reports on sweeps. One is done when it has `finished_at` |
| `POST /forms/:name/search`, `/count` | officer, legal, researcher | Returns or counts the matches |
| `POST`, `GET /users`, `DELETE /users/:id` | admin | Adds or lists accounts, or disables someone else's |
| `POST /login`, `/logout`, `PUT /me/password` | everyone | The last takes `{old_password, new_password}` |

Lists of records, matches, holds and sweeps come in pages. Pass `?limit=` (up to 1,000), and a
reply's `next` as `?after=`. [NOTES.md](NOTES.md) has the finer rules and the known limits.

### Forms and searches

A step has an `event`, any of `years`, `months` and `days`, and what to `keep`. The event is one of
the case's, or `filed` for the record's own `filed_on`. Each step has to keep no more than the one
before, so a band's width is a multiple of the last.

| `kind` | A step can `keep` | A search can ask for |
|-|-|-|
| `number` (whole) | `{"band": 1000}`, `"nothing"` | `equals`, or one or both of `from` and `to` |
| `date` | `"month"`, `"year"`, `"nothing"` | `equals`, or one or both of `from` and `to` |
| `text` | `{"prefix": 3}`, `"nothing"` | `equals` or `starts_with` |

A value's `state` is `exact` (with `value`), `range` (`from`, `to`), `prefix` (`starts_with`),
`blank` or `erased`. A computed field is searched as a number is.

### Corrections

A correction has the `version` that it corrects, a `reason` (`mistake` or `amended`), and at least
one of `values`, `case`, `subject`, `filed_on` and `withdrawn`. Whatever it doesn't name stays, and
`null` blanks a field or removes the subject. From the second on, each version shows its `reason`,
`by` and `at`. In a preview, a record's `changes` are about its present version, and `earlier` has
`{version, changes}` for each other version that would change.

### Sending a filing again

A filing with `"once": true` can be sent again. It repeats a record of the same form that's now in
the same case, if any one version has the same subject, the same values, and the same `filed_on` if
the filing gives one. That record may be held or withdrawn.

| The filing | Reply | Saved |
|-|-|-|
| Repeats a record | 200, with the lowest such `id` | Nothing |
| May repeat one, but the detail that would tell has faded | 409 `may_repeat`, with the lowest such `id` | Nothing. If it's new, send it without `once` |
| Repeats none | 201, with its new `id` | The record |

## Memory, and a full archive

The service keeps all of its data in memory as well as on disk. Set its memory limit with
`STET_MEMORY`, to **at least `200M`**, which is the least at which this section is true. Under
`112M`, it's possible that nobody can log in to a full archive.

The archive is full when its data, and the memory that's kept for fading it, come to 65% of the
limit. Fading can need more memory, as when a 0 becomes a band, so fewer such records fit. Filings,
corrections, new event dates and additions to forms then get 507. So does a new step whose sweep
wouldn't fit. Sweeps and logins go on, and holds can still be released. Searches go on too, though a
researcher may get 503.

**Holds have another 5% of the limit.** With `200M` that's 1,166 more holds with the longest reason,
about 3,500 with 1,000 bytes, or 10,000 short ones. Releasing a hold gives none of that room back.
When it has run out, a hold gets 507 with the message "there's no room, so the hold wasn't placed,
and fading goes on".

**When filings get 507, restart with a higher `STET_MEMORY`.** Do it at once if a hold was refused,
and send that hold again before the next sweep. That's at midnight UTC, or at the start if the
service was stopped over midnight. A sweep that removes long texts also makes room, some of it only
after a restart, but don't ask for one while a hold is waiting.

Data that was accepted under a higher limit may need that limit before it can be swept, or even
logged in to. Data from an old build that kept no room may need a higher limit too, and each of its
earlier versions that has a subject now takes 25 to 40 more bytes. Such a build can't open the data
afterward.

As a guide to size and speed, a million records of four fields used 250 MB. A search of them all
took 0.4 s, and a sweep that changed them all took 9 s. With a million records in one case, a filing
with `once` took 1 ms if its subject had few records, and 0.6 s if it had no subject. Adding a step
to a form with 200,000 records of four fields took 0.2 s.

## What's proved

`stet prove --thorough` proves these for every input, taking the store's word for its tables and
indexes. They're about stored values and the decisions that are made from them. The next section has
what they leave out.

**Holds and stored data**

- While a hold is in force on a record, or on its present case or subject, none of the versions that
  it has is changed.
- No record, version, form or hold is ever removed. A version changes only by the steps that are
  due, and a hold only by being released.
- A form that has records keeps its fields, and what each step keeps.

**Fading**

- A step is due on exactly the day that NOTES.md gives, counted from an event of the record's
  present case, or from its present `filed_on`.
- Fading a record applies every step that's due and no other, and what remains is true of the
  original.
- A step makes two originals the same value exactly when they differ only in what it removes.
- Earlier sweeps, redated events and revised forms leave no extra trace in a value. It's always
  whole, or just what one of its field's steps keeps of the original.
- For the same form and event dates, one late sweep gives a record exactly the values that sweeping
  on earlier days too would have. No record is corrected, and no form or event changes, while the
  service finds that a sweep is a day late.

**Sweeps and previews**

- A sweep fades each record that it passes and that isn't held, in all of its versions at once, and
  changes no other.
- A sweep that runs to its end misses no record, and leaves no stored version with detail that it
  has lost.
- For the same data and day, a preview picks a record just when some version has something due, and
  names exactly the holds on it. A sweep changes the picked records that have no hold, and no
  others.

**Corrections**

- A correction adds one version, keeps the one before just as it was, and takes the record out of no
  hold. One that's found to withdraw a held record is never saved.
- A correction keeps the values that it doesn't name. One that it names is saved whole, or cut by
  one of the field's steps.
- A corrected value is cut at least as far as the steps that the field is found to have taken in any
  version.

**Filing with `once`**

- A filing is judged new only if it repeats no version of any record of its form and case, whatever
  has faded since.
- It's judged a repeat only if some version is whole and the same. It's judged `may_repeat` only if
  none is, and a faded one could be. The id is the lowest that fits.

**Searches**

- A definite match really meets the conditions. Any record that meets them and isn't withdrawn is
  judged a definite or a possible match, and a withdrawn one never is.
- A condition on a stored field that has lost nothing is always decided.
- A computed field's range contains the true total of its inputs.
- For the same forms and present versions, a search or a count gives the same reply or refusal
  whatever the earlier versions, the holds and the cases' events are.
- Whether a search matches a record, and what it shows of it, don't depend on its case, subject,
  `filed_on` or version.

## What's only tested

`stet test --thorough --scripts` runs the tests, and the scripts in slow/ try longer loads.

**The proofs leave out these parts of their jobs:**

- No proof covers reading a request, writing a reply or paging. Nor does one show that a request
  succeeds, or that a sweep gets to its end.
- For sweeps, the proofs leave out finding that one is late. For previews, they leave out the
  changes and earlier versions that are listed.
- For corrections, they leave out which refusal is given, finding that one would withdraw a held
  record, and what becomes of the case, subject, `filed_on` and `withdrawn`. They also leave out
  finding which step left a range, a prefix or an erased value, and that a new value is cut no
  further than that.
- For `once`, they leave out that the route acts on the judgment, with no other filing in between.
- For searches, they leave out listing and counting the matches, and that the counts, order and ids
  give nothing away. They also leave out reading a computed field's formula, that its range is no
  vaguer than its inputs, and that a condition is only `possible` when lost detail decides it.

**These rules have tests and no proof:**

- Each role can use just its own routes, and a disabled account can use none. Every change to the
  data is also checked as it's made, so that only officers change forms, file and correct records
  and date events, and only legal staff change holds.
- After a sweep, a text, a number or a date that it removed is in none of the files or the log, even
  after a crash or a power loss. A script also searches the built server's real files, for those,
  for an earlier step's band or month, for a computed total, for earlier versions' values, and for
  what a correction cut.
- A sweep runs each midnight, even after the clock was wrong, and catches up after an outage, or
  later if the disk is full. Requests for one don't pile up.
- A sweep finishes in a full archive, even of records that grow as they fade, or have 20 of the
  largest versions, and even when the room for holds has run out. What's kept for fading is an
  estimate from measurements of the store, which scripts try on many shapes of record.
- A full archive takes 1,000 holds of any kind, whichever writes filled it. Holds, logins and sweeps
  work while a researcher searches on many connections, or stalls on hundreds.
- Records, versions, searches, counts, previews, sweeps' reports and the replies to filings with
  `once` agree with a model that sweeps every day. Its generated histories have numbers, dates,
  texts, blanks, a computed field, corrections, holds, outages, and steps that are retimed or added.
- Of copies that are sent with `once` at the same moment, one is filed. A repeat saves nothing, and
  the search for one works when memory or the disk is full. The reply can't confirm a guess at
  detail that has been swept.
- Other subjects' records and corrections don't slow a filing with `once` that has a subject.
- A researcher is sent the same bytes by two archives that differ in a record's case, subject or
  time of filing, in its earlier versions, in having a withdrawn record, or in a hold or an event
  that hasn't yet changed what fades. So are legal staff, by two that differed only in detail that
  has been swept, or in which field a correction touched.

Nothing checks whether the time that a reply takes gives anything away.
