# plate
A driver for a laser plate writer with a spinning mirror. SPEC.md says what it's for.
