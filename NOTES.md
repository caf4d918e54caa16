# Notes

## Open questions

- **What if a hold arrives after a step fell due, but before a sweep applied it?** "A held record
  loses nothing" and "a late sweep equals daily sweeps" then disagree. The hold wins, since a loss
  can't be undone, and the values agree again at the first sweep after its release. To keep this
  rare, the service sweeps every midnight, and catches up after an outage before it takes a request.
- **Does a hold stop the clock?** We take it that it doesn't. Steps that fell due under a hold are
  applied by the first sweep after the last hold is released.
- **Which records are "related"?** Those of one case, or of one subject (a taxpayer). A hold names a
  record, a case or a subject. These references never fade, so they should be opaque numbers, and a
  name or a tax number belongs in a field.
- **Should a record go once all of its fields are erased?** We keep it, since a search that left it
  out would claim to know that it didn't match.

## What must always hold

1. A record under any hold loses nothing.
2. Detail that a sweep has removed survives in none of the service's files, indexes or computed
   fields.
3. One late sweep leaves exactly the same values as sweeping every day would have.
4. No detail is lost before its step is due, and what remains is always true of the original.
5. A definite match really matches, and a search never leaves out a record that might.
6. A preview changes nothing, and shows what a sweep on that day would do.
7. Only legal staff place and release holds, and only records officers decide what fades.
