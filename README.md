# Linked sign-in identities

An account service that links several sign-in identities to one person, merges duplicate accounts,
and can separate them again. It's being built: see SPEC.md and NOTES.md.
