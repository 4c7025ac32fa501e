# Stores Until Landfall

An onboard HTTP service, on Postgres, that tracks a training ship's food, water and cooking gas. SPEC.md has the brief, and NOTES.md has the rules.
