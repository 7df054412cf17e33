# Notes

## Open questions
- **Is a change in both hands one difference or two?** Here it's two: each feature of each hand, in each phase, is counted by itself. Teachers who want a two-handed sign's handshape to count once can give the second hand a code such as "same as the other hand".
- **Can a sign and its mirror image be two signs,** as the signs for left and right may be? SPEC.md says that swapping hands never makes a different sign, so here they can't, and they're never offered as each other's wrong answers.

## Rules that must always hold
1. The differences between two signs are the ones I'd count by hand, code by code.
2. Every pair of signs with a single difference is found, and no other pair is passed off as one.
3. A feature that we didn't record is never taken as agreeing, or as differing.
4. A sign made left-handed is the same sign.
5. A learner is never marked wrong for choosing another region's way to sign the same entry, even if that's also how some other entry is signed.
6. A learner whose description is right, however little it says, finds the sign.
