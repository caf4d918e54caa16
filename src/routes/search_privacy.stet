// Proves that searches don't give away what researchers may not see. Nothing calls this code.
part of search

type Outcome<T> = replied(T) | refused(error.Error)

fn outcome<T>(reply: fn() -> T fails error.Error) -> Outcome<T> {
  :replied(reply() catch refusal { return :refused(refusal) })
}

// Two archives that have the same forms and records give the same reply or refusal, whatever their
// earlier versions, their holds, their cases' events and their sweeps are.
pub fn only_forms_and_records_matter(
  one: State,
  other: State,
  name: Name,
  paging: Paging,
  sent: Search,
) -> ProofOnly<Bool> fails nothing {
  proved require identical(one.forms, other.forms), identical(one.records, other.records)
  claim result

  matches = (
    outcome(() => matches_in(one, name, paging, sent)),
    outcome(() => matches_in(other, name, paging, sent)),
  )
  counts = (outcome(() => counts_in(one, name, sent)), outcome(() => counts_in(other, name, sent)))
  proof_only(identical(matches.0, matches.1) and identical(counts.0, counts.1))
}

// Whether a record matches, and what's shown of it, don't depend on its case, its subject, when it
// was filed or whether it was corrected.
pub proof fn only_values_matter(id: Str, one: Record, other: Record, form: Form, tests: [Test]) {
  require identical(one.values, other.values), one.is_withdrawn == other.is_withdrawn
  claim identical(match_for(id, one, form, tests), match_for(id, other, form, tests))
}
