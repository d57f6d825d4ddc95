# Order book resync service

An HTTP service on Postgres that keeps order books from a sequenced feed. SPEC.md describes it.
