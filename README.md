# recall

Rules for laboratory nodes that spread a calibration recall over an unreliable simulated network,
and announce completion only after all downstream work has ended. SPEC.md has the brief, and
NOTES.md the rules that must always hold.
