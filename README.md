# When to Clean the Hull

`hull` strips wind, waves and cargo weight out of a ship's power log to reveal fouling, and judges
when cleaning pays. SPEC.md has the brief.
