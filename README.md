# Stay on the Iceberg

A game for the terminal, about a fox adrift on a melting iceberg. SPEC.md describes it.
