# Notes

## Open questions
SPEC.md is a short brief, so these were decided here. The owner may want them otherwise.
- **How large is a machine?** Values are 32 bits and addresses are 16, as in the usual textbook exercise. So each machine has room for 65,536 bytes of code and 32,768 variables, and a calculation that doesn't fit is refused.
- **How few registers is "however few"?** Two. An addition on the stack or load-store machine needs both of its operands in the processor, so fewer is refused.
- **What does dividing by zero do?** The calculation is refused, with the line, and no figures are printed.

## Rules that must always hold
1. All four machines give the answers that my calculation has, even when the arithmetic wraps.
2. A value is never overwritten while my calculation still needs it, however few registers a machine has.
3. Every figure comes from executing the encoded bytes, and those bytes mean what the listing says.
4. The trace marks each place where a machine needed a temporary value, and no other.
5. A calculation that's mistaken or too large gets a message, and never a crash or a wrong figure.
