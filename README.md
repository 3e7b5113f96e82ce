# pool
A thread pool that finds its own size. SPEC.md says what it's for.
