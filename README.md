# Stable text search sessions

A full-text search server whose results hold still for a session. SPEC.md has the brief.
