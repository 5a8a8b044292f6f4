# When the Concrete Is Ready

A curing server for a girder plant. SPEC.md says what it's for.
