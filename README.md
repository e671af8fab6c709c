# Bridge Defects, Span by Span

An HTTP service for bridge inspections. SPEC.md says what it's for.
