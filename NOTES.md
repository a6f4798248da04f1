# Notes

## Open questions about the spec
- **Which is "the next sample"?** We take it to be the next tube that the pipette visits, and doubt every draw from it, whichever test was strong. Doubting only the next draw, or only the same test, would save repeats but trust more.
- **Does a wash remove the doubt?** We assume so. Otherwise a repeat could be doubted in its turn, without end.
- **Does a compatible test in between stand in for a wash?** We assume not, and that two tests are incompatible in either order.
- **What makes a volume "usable"?** We take what's above the analyzer's dead volume, rounded down to a whole microliter.

## Rules that must always hold
1. A test starts only when the reader is free at the end of its reaction time, and it's read at exactly that moment.
2. The pipette does one thing at a time, and is washed between any two incompatible tests.
3. Draws from a tube never exceed its usable whole microliters.
4. A reading that's above the range, or that a strong sample may have tainted, is never given as a result.
5. A tube isn't ejected while any result could still call for a repeat.
6. Every tube leaves once, with a result or a reason for each test that was ordered.
