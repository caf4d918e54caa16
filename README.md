# Records That Fade

An HTTP service for an archive whose records lose detail with age. Records officers give each field
of a form a series of steps, such as an exact income becoming a band and then being erased, timed
from events like a case closing. They can correct a record, which keeps what it said before. Legal
staff place holds that pause the fading. Researchers search what remains, and are told which matches
are definite and which are only possible.

NOTES.md has the rules that must always hold, and the decisions that a user would notice.

## Running it

    stet build
    ADMIN_NAME=root ADMIN_PASSWORD='a long password' tmp/main

It listens on 127.0.0.1:8080 (`HOST`, `PORT`) and keeps its data in data/ (`DATA`). In another
shell:

```sh
api() { curl -s -X "$2" "127.0.0.1:8080$3" -H "Authorization: Bearer $1" ${4:+--json "$4"}; echo; }
log_in() {
  curl -s 127.0.0.1:8080/login -d "name=$1&password=a+long+password" | sed 's/.*"token":"//; s/".*//'
}

admin=$(log_in root)
for role in officer legal researcher; do
  api $admin POST /users '{"name": "'$role'", "password": "a long password", "role": "'$role'"}'
done
officer=$(log_in officer) legal=$(log_in legal) researcher=$(log_in researcher)

api $officer PUT /forms/tax '{
  "fields": [
    {"name": "income", "kind": "number", "steps": [
      {"event": "closed", "years": 2, "keep": {"band": 10000}},
      {"event": "closed", "years": 50, "keep": "nothing"}]},
    {"name": "deductions", "kind": "number"}],
  "computed": [{"name": "taxable", "add": ["income"], "subtract": ["deductions"]}]}'

for case in c1 c2; do
  api $officer POST /forms/tax/records '{"case": "'$case'", "values": {"income": 52340, "deductions": 1200}}'
  api $officer PUT /cases/$case/events/closed '{"on": "2020-06-30"}'
done

api $legal POST /holds '{"scope": {"case": "c2"}, "reason": "Under appeal"}'
api $officer GET /preview
api $officer POST /sweeps; sleep 1
api $researcher POST /forms/tax/search '{"where": {"income": {"from": 52000}}}'
```

The held record is a `definite` match, with `{"state":"exact","value":52340}`. The other is a
`possible` one, with `{"state":"range","from":50000,"to":59999}`, and its `taxable` is now a range
too.

## The API

| Route | Who | What it does |
|-|-|-|
| `PUT /forms/:name` | officer | Defines or revises a form |
| `GET /forms`, `/forms/:name` | officer, legal, researcher | Lists or shows forms |
| `POST /forms/:name/records` | officer | Files `{case, subject?, filed_on?, values, once?}` |
| `POST /records/:id/corrections` | officer | Adds a version, and returns the record |
| `GET /records/:id` | officer, legal | Shows a record's present version, its holds, and when its steps are due |
| `GET /records/:id/versions` | officer, legal | Shows every version, oldest first |
| `GET /cases/:name/records`, `/subjects/:name/records` | officer, legal | Lists related records |
| `PUT`, `DELETE /cases/:name/events/:event` | officer | Dates an event with `{on}`, or withdraws it |
| `GET /cases/:name/events` | officer, legal | Shows a case's events |
| `POST /holds`, `/holds/:id/release` | legal | Holds a `record`, a `case` or a `subject`, or releases it |
| `GET /holds`, `/holds/:id` | officer, legal | Lists or shows holds |
| `GET /preview?on=DATE` | officer, legal | Shows what a sweep would change, and what holds prevent |
| `POST /sweeps` | officer | Begins a sweep now. One also begins each midnight UTC |
| `GET /sweeps`, `/sweeps/:id` | officer, legal | Reports on sweeps. One is done when it has `finished_at` |
| `POST /forms/:name/search`, `/count` | officer, legal, researcher | Returns or counts the matches |
| `POST`, `GET /users`, `DELETE /users/:id` | admin | Adds or lists accounts, or disables someone else's |
| `POST /login`, `/logout`, `PUT /me/password` | everyone | The last takes `{old_password, new_password}` |

Lists of records, matches, holds and sweeps come in pages. Pass `?limit=` (up to 1,000), and a
reply's `next` as `?after=`.

A filing with `"once": true` can be sent again. It repeats a record of the same form that's now in
the same case, if any one version has the same subject, the same values, and the same `filed_on` if
the filing gives one. That record may be held or withdrawn.

| The filing | Reply | Saved |
|-|-|-|
| Repeats a record | 200, with the lowest such `id` | Nothing |
| May repeat one, but the detail that would tell has faded | 409 `may_repeat`, with the lowest such `id` | Nothing. If it's new, send it without `once` |
| Repeats none | 201, with its new `id` | The record |

A correction has the `version` that it corrects, a `reason` (`mistake` or `amended`), and at least
one of `values`, `case`, `subject`, `filed_on` and `withdrawn`. Whatever it doesn't name stays, and
`null` blanks a field or removes the subject. From the second on, each version shows its `reason`,
`by` and `at`. In a preview, a record's `changes` are about its present version, and `earlier` has
`{version, changes}` for each other version that would change.

A step has an `event`, any of `years`, `months` and `days`, and what to `keep`. The event is one of
the case's, or `filed` for the record's own `filed_on`. Each step has to keep no more than the one
before, so a band's width is a multiple of the last.

| `kind` | A step can `keep` | A search can ask for |
|-|-|-|
| `number` (whole) | `{"band": 1000}`, `"nothing"` | `equals`, or one or both of `from` and `to` |
| `date` | `"month"`, `"year"`, `"nothing"` | `equals`, or one or both of `from` and `to` |
| `text` | `{"prefix": 3}`, `"nothing"` | `equals` or `starts_with` |

A value's `state` is `exact` (with `value`), `range` (`from`, `to`), `prefix` (`starts_with`),
`blank` or `erased`. A computed field is searched as a number is.

## What's proved, and what's tested

**Proved,** taking the store's word for its tables and indexes. These are about stored values, and
reading them from a request or writing them into a reply is only tested.

- No route or job changes or removes any version of a record while a hold on it, or on its present
  case or subject, is in force. It can still gain a version, and its case's events and its form's
  computed fields can still change.
- Nor does any remove a record, a version, a form or a hold, or change a version except by the steps
  that are due, or a hold except by releasing it. A form in use keeps its fields, and what each step
  keeps.
- A correction adds one version, and keeps the one that it replaces just as it was. It takes the
  record out of no hold, and doesn't withdraw a held one. Which refusal it gets, and that it's
  otherwise accepted, are only tested.
- A correction keeps the fields that it doesn't name. A value that it changes has no finer detail
  than a range or a prefix that the field shows in any version, and an erased field stays erased.
  A new value is whole, or just what one of the field's steps keeps of it. That it's cut no further
  than the versions show is only tested.
- The search for a repeat calls a filing new only if no version of a record in its case could have
  been given it, whatever has faded since. It names a record as repeated only if one version is
  whole and the same. It names the lowest id that fits, and is in doubt only if none surely fits and
  a faded one may. That the route acts on its answer, in the same change, is only tested.
- A step is due on exactly the day that NOTES.md gives, counted from an event of the record's
  present case, or from its present `filed_on`.
- A field only changes by a step that's due, no step that's due is left undone, and what remains is
  true of the original.
- For the same form and event dates, one late sweep gives a record exactly the values that sweeps
  on any earlier days would have led to. No route or job corrects a record, or changes a form or an
  event, while a sweep is a day late. Telling when one is late is only tested.
- Each batch of a sweep applies what's due to every record that it passes and that isn't held, in
  all of its versions at once, and changes no other. Run to their end, the batches pass over no
  record, and leave no version's row with detail that it has lost. That the job does run them to the
  end, even after a crash, is only tested.
- For the same data and day, a preview picks a record just when some version has something due, and
  names exactly the holds on it. A sweep changes the picked records that have none, and no others.
  The changes and earlier versions that it lists, and paging, are only tested.
- Two originals become the same value exactly when they differ only in what a step removes.
- A step leaves no more of a trace after earlier sweeps, redated events and any revisions that a
  form in use is allowed. A value is always whole, or just what one of its form's steps keeps of the
  original. That's about the stored value, and the files are only tested.
- A computed field's range contains the true total. A definite match really meets the conditions,
  and a record that meets them is never judged not to, unless it's withdrawn, when it always is. A
  condition on a stored field that has lost nothing is always decided. Reading conditions and
  formulas, and listing, counting and paging the matches, are only tested.
- For the same forms and present versions, a search or a count gives the same reply or refusal
  whatever the earlier versions, the holds and the cases' events are. Whether a search matches a
  record, and what it shows of it, don't depend on its case, subject, `filed_on` or version. That
  counts, order and ids don't either is only tested, and nothing checks how long a reply takes.

**Checked on every change to the data:** only officers change forms, file and correct records and
date events, and only legal staff change holds.

**Only tested:**

- After a sweep, a text, a number or a date that it removed is in none of the files or the log, even
  after a crash or a power loss. A script also searches the built server's real files, for those,
  for an earlier step's band or month, for a computed total, for earlier versions' values, and for
  what a correction cut.
- A sweep runs each midnight, even after the clock was wrong, and catches up after an outage, or
  later if the disk is full. It finishes when memory is full, even of records with 20 of the largest
  versions, and requests for one don't pile up.
- Records, versions, searches, counts, previews, sweeps' reports and the replies to filings with
  `once` agree with a model that sweeps every day. Its generated histories have numbers, dates,
  texts, blanks, a computed field, corrections, holds, outages, and steps that are retimed or added.
- Of copies that are sent with `once` at the same moment, one is filed. A repeat saves nothing, and
  the search for one works when memory or the disk is full. The reply can't confirm a guess at
  detail that has been swept.
- A researcher is sent the same bytes by two archives that differ in a record's case, subject or
  time of filing, in its earlier versions, in having a withdrawn record, or in a hold or an event
  that hasn't yet changed what fades. So are legal staff, by two that differed only in detail that
  has been swept, or in which field a correction touched.
- A condition on a faded field is only `possible` when the lost detail decides it.
- Each role can use just its own routes, and a disabled account can use none.

With a million records of four fields, it used 250 MB. A search of them all took 0.4 s, and a sweep
that changed them all took 9 s.

With a million records in one case, a filing with `once` took 1 ms if its subject had few records.
With no subject it took 0.6 s, since it read them all, and other writes waited for it.
