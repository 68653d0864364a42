# Four Ways to Add

Runs one calculation on four invented processors, and compares their code and memory traffic. SPEC.md says what it will do.
