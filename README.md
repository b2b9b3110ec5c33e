# switching

A Stet package that plans switch changes in a network that must run as separate trees. SPEC.md says what it's for.
