# rankbits

A frozen bit vector with rank and select, as a Stet package. SPEC.md describes it.
