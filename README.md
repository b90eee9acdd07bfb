# Winter Heating Allowance

An HTTP service for a housing office that helps pay for heating. SPEC.md says what it's for, and
NOTES.md has its rules.
