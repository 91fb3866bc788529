# Scorebook

A ball-by-ball cricket server, with a line-based protocol over TCP. SPEC.md says what it's for.
