# treecrop

Expands a Christmas tree farm's sample rows into saleable trees by species, height and grade, and
projects which coming seasons will run short. SPEC.md has the brief, and NOTES.md the rules.
