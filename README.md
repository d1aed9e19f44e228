# Foretype
Predictive typing echo for terminal clients written in C. SPEC.md says what it's for.
