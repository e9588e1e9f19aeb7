# Virtual Tractor Bus

A broker that behaves like the shared wire between a tractor and its implements. SPEC.md says what it's for.
