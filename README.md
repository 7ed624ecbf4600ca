# Duty roster with drafts

A TCP server that keeps a police duty roster. SPEC.md says what it's for.
