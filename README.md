# Weather observation screening

A server that collects weather stations' reports over UDP. SPEC.md says what it's for.
