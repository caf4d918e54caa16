# Records That Fade

An HTTP service for an archive whose records lose detail with age. SPEC.md has the brief.
