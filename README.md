# flexlength

Lengths that mix fixed units, shares of an unknown container, limits and ranked stretch. SPEC.md
says what the package is to do, and NOTES.md lists its rules.
