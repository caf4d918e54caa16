// Proves that a step leaves no trace, whatever a record has been through before it. Nothing calls
// this code.
part of schedule

// What can happen to a record once it's filed. Each sweep has its own events and day, so this
// covers events that are redated or withdrawn, sweeps that a hold skips, and a clock that's wrong.
pub type Change = revise(Form) | sweep(Events, Date)

// Two versions are given `a` and `b` in the field `at`, whole or cut by one step as a correction
// may be, and go through the same history. After the next sweep, they're either whole, or just as
// one of the form's steps would have left them by itself. And if they differed only in what a step
// that's due removes, they're now the same.
pub fn steps_leave_no_trace(
  take form: Form,
  take first: List<Value>,
  take second: List<Value>,
  at: Size,
  a: Original,
  b: Original,
  history: [Change],
  events: Events,
  today: Date,
) -> ProofOnly<Bool> {
  require fits(first, form), fits(second, form), at < form.fields.size
  proved require is_within_one_step((a, b), (first[at], second[at]), form.fields[at])
  claim result

  for change in history {
    invariant is_within_one_step((a, b), (first[at], second[at]), form.fields[at])

    match change {
      :revise(revised) => if form.can_become(revised) { form = revised }
      :sweep(known, day) => {
        proof after_a_sweep((a, b), (first[at], second[at]), form.fields[at], known, day)
        first = faded(first, form, known, day)
        second = faded(second, form, known, day)
      }
    }
  }

  field = form.fields[at]
  proof after_a_sweep((a, b), (first[at], second[at]), field, events, today)
  (x, y) = (faded(first, form, events, today)[at], faded(second, form, events, today)[at])
  proof_only(
    is_within_one_step((a, b), (x, y), field) and every step in field.steps {
      if is_due(step, events, today) and look_alike(a, b, step.keep) { x == y }
    }
  )
}

type Originals = (Original, Original)
type Values = (Value, Value)

spec fn is_within_one_step(filed_as: Originals, now: Values, field: Field) -> Bool {
  whole = (exact(filed_as.0), exact(filed_as.1))
  is_of(whole.0, field.kind)
    and is_of(whole.1, field.kind)
    and (now == whole or field.steps.any(step => now == after_step(whole, field.kind, step.keep)))
}

spec fn after_step(values: Values, kind: Kind, keep: Detail) -> Values {
  require is_of(values.0, kind), is_of(values.1, kind), suits(keep, kind)

  (coarsened(values.0, kind, keep), coarsened(values.1, kind, keep))
}

proof fn after_a_sweep(
  filed_as: Originals,
  now: Values,
  field: Field,
  events: Events,
  today: Date,
) {
  require is_of(now.0, field.kind), is_of(now.1, field.kind)
  require is_within_one_step(filed_as, now, field)

  spec swept = (faded_value(now.0, field, events, today), faded_value(now.1, field, events, today))
  claim is_within_one_step(filed_as, swept, field)
  claim every step in field.steps {
    if is_due(step, events, today) and look_alike(filed_as.0, filed_as.1, step.keep) {
      swept.0 == swept.1
    }
  }

  if field.steps.find_last_where(step => is_due(step, events, today)) is some(last) {
    after_a_step(filed_as, now, field, last)
  }

  prove every at, step in field.steps {
    if is_due(step, events, today) and look_alike(filed_as.0, filed_as.1, step.keep) {
      swept.0 == swept.1
    }
  } by {
    nothing_is_overdue(now.0, field, events, today, step)
    nothing_is_overdue(now.1, field, events, today, step)
    after_a_step(filed_as, swept, field, at)
  }
}

// Any two of a field's steps, in either order, come to the same as the later one alone.
proof fn after_a_step(filed_as: Originals, now: Values, field: Field, due: Size) {
  require is_of(now.0, field.kind), is_of(now.1, field.kind), due < field.steps.size
  require is_within_one_step(filed_as, now, field)

  spec next = after_step(now, field.kind, field.steps[due].keep)
  claim is_within_one_step(filed_as, next, field)
  claim if look_alike(filed_as.0, filed_as.1, field.steps[due].keep) { next.0 == next.1 }

  if look_alike(filed_as.0, filed_as.1, field.steps[due].keep) {
    nothing_survives(filed_as.0, filed_as.1, field.kind, field.steps[due].keep)
  }

  whole = (exact(filed_as.0), exact(filed_as.1))
  if field.steps.find_where(step => now == after_step(whole, field.kind, step.keep)) is some(done) {
    (earlier, later) = (field.steps[min(done, due)].keep, field.steps[max(done, due)].keep)
    steps_combine(whole.0, field.kind, earlier, later)
    steps_combine(whole.1, field.kind, earlier, later)
    finer_step_is_done(whole.0, field.kind, earlier, later)

    // The prover can do without this one, but the reason is the same for both records.
    finer_step_is_done(whole.1, field.kind, earlier, later)
  }
}
