// Researchers' searches. They read the records themselves, so there's no index for detail to
// survive in. Conditions come in the body, so that no value is in a URL for a proxy to log.
part search_privacy

import error
import json { Json, Tree }
import time { Date }
import server/http { Request }
import server/verbs { Verbs }
import /src/access { Reader }
import /src/form { Form, Name, invalid }
import /src/matching { Bounds, Condition, Test, Verdict }
import /src/memory/scans
import /src/record { Record }
import /src/state { State }
import /src/value { Amount, Dates, Kind }
import /src/wire { Known, Paging }

pub fn add_routes(edit router: http.Router<Text>) {
  router.with(http.Options { sensitive: true, slow: :finish }, group => {
    group.read("POST /forms/:name/search", search)
    group.read("POST /forms/:name/count", count)
  })
}

pub data SentCondition {
  equals: Tree? = none,
  from: Tree? = none,
  to: Tree? = none,
  starts_with: Tree? = none,
}

// A record has to meet the condition on each field that's named.
pub data Search { conditions: Map<Text, SentCondition> = Map() }
Search is Json { conditions as "where" }

// It leaves out the case and the subject, which would let a researcher fill in what one record has
// lost from another.
data Match { id: Text, values: Map<Text, Known> }

data Matches is Json { definite: List<Match>, possible: List<Match>, next: Text? }

// Each handler only passes on its inputs, so that search_privacy.stet covers all that it sends.
fn search(_: Reader, request: Request, name: Name, paging: Paging, sent: Search) -> Matches {
  scans.read(request, state => matches_in(state, name, paging, sent))
}

fn matches_in(state: State, name: Name, paging: Paging, sent: Search) -> Matches {
  form = error.found(state.forms.get(name))
  tests = read_tests(sent, form)
  rows = state.records.all_with_key(it => it.form, name)
  page = rows.page(paging.after, paging.limit, (id, record) => match_for(id, record, form, tests))

  var matches = Matches { definite: [], possible: [], next: page.next }
  for (verdict, found) in page.items {
    if verdict is :definite { matches.definite.push(found) } else { matches.possible.push(found) }
  }

  matches
}

fn verdict_on(record: Record, tests: [Test]) -> Verdict {
  claim result == if record.is_withdrawn { :no } else { matching.judge(record.values, tests) }

  if record.is_withdrawn { :no } else { matching.judge(record.values, tests) }
}

fn match_for(id: Str, record: Record, form: Form, tests: [Test]) -> (Verdict, Match)? {
  verdict = verdict_on(record, tests)
  if verdict is :no { return none }
  (verdict, Match { id, values: wire.known_values(record.values, form) })
}

// The true count is from `definite` to `definite` plus `possible`.
data Counts is Json { definite: Int = 0, possible: Int = 0 }

fn count(_: Reader, request: Request, name: Name, sent: Search) -> Counts {
  scans.read(request, state => counts_in(state, name, sent))
}

fn counts_in(state: State, name: Name, sent: Search) -> Counts {
  tests = read_tests(sent, error.found(state.forms.get(name)))
  var counts = Counts {}
  for row in state.records.all_with_key(it => it.form, name) {
    match verdict_on(row.value(), tests) {
      :definite => counts.definite += 1
      :possible => counts.possible += 1
      :no => {}
    }
  }

  counts
}

fn read_tests(sent: Search, form: Form) -> List<Test> {
  formulas = form.formulas()
  sent.conditions.map((name, condition) => {
    path = "where.{name}"
    if formulas.get(name) is some(terms) {
      return Test.computed(terms, read_bounds(condition, path))
    }

    at = form.fields.find_where(field => field.name == name)
      else fail invalid(path, "isn't a field")
    Test.field(at, read_condition(condition, form.fields[at].kind, path))
  })
}

fn read_condition(sent: SentCondition, kind: Kind, path: Str) -> Condition {
  match kind {
    :number => :amount_in(read_bounds(sent, path))
    :date => :date_in(read_dates(sent, path))
    :text => match (sent.equals, sent.starts_with, sent.from, sent.to) {
      (some(text), none, none, none) => :text_is(wire.read_text(text, path))
      (none, some(start), none, none) => :text_starts(wire.read_text(start, path))
      else => fail invalid(path, "needs either equals or starts_with")
    }
  }
}

// The ends of a range, of which one may be open.
fn read_ends(sent: SentCondition, path: Str) -> (Tree?, Tree?) {
  has_range = sent.from is not none or sent.to is not none
  if sent.starts_with is not none or has_range == (sent.equals is not none) {
    fail invalid(path, "needs either equals, or one or both of from and to")
  }

  if has_range { (sent.from, sent.to) } else { (sent.equals, sent.equals) }
}

fn read_bounds(sent: SentCondition, path: Str) -> Bounds {
  (low, high) = read_ends(sent, path)
  from: Amount? = if low is some(end) { wire.read_amount(end, path) } else { none }
  to: Amount? = if high is some(end) { wire.read_amount(end, path) } else { none }
  if from is some(least) and to is some(most) and least > most { fail ends_too_soon(path) }
  Bounds { from, to }
}

fn read_dates(sent: SentCondition, path: Str) -> Dates {
  (from, to) = read_ends(sent, path)
  first = if from is some(end) {
    wire.read_date(end, path)
  } else {
    Date { year: 0, month: 1, day: 1 }
  }

  last = if to is some(end) {
    wire.read_date(end, path)
  } else {
    Date { year: 9999, month: 12, day: 31 }
  }

  if first > last { fail ends_too_soon(path) }
  Dates { first, last }
}

fn ends_too_soon(path: Str) -> error.Error { invalid(path, "ends before it begins") }
