# league

An HTTP service on Postgres that scores a handicap bowling league. SPEC.md has the brief.
