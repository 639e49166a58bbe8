# routes
A route supervisor for a railway training simulator. SPEC.md says what it's for.
