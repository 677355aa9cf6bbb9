# Spanish Scene Builder

A full-screen terminal program for practicing Spanish prepositions of place. SPEC.md says what it's for.
