# sowing

A computer opponent for seed-sowing games that you invent. SPEC.md says what it's to do.
