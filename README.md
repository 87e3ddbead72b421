# Combat turn server

A TCP line server that runs tabletop combat turns with nested interruptions, resumes them in the right order and keeps hidden creatures secret. SPEC.md describes it, and NOTES.md has its rules.
