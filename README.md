# Village Power Rationer
A library for a C daemon that runs a solar minigrid. It decides when to start the generator and
which lines to switch off. SPEC.md is the brief, and NOTES.md has the rules.
