# Notes

## Open questions
None.

## Rules that must always hold
1. The differences between two signs are the ones I'd count by hand, code by code.
2. Every pair of signs with a single difference is found, and no other pair is passed off as one. In the same way, a lesson gives every minimal pair among the signs that it uses, by the rule in README.md, and no other.
3. A feature that we didn't record is never taken as agreeing, or as differing. So a sign with a gap has no pairs, and no minimal pairs unless that feature is set aside.
4. A sign made left-handed is the same sign. Recording it that way never changes its pairs or its minimal pairs, or whether an exercise can offer it as a wrong answer.
5. Two signs are of one entry exactly when their names match by the rule in README.md.
6. No exercise marks a learner wrong for choosing any region's way to sign the answer's entry, even if that's also how some other entry is signed, and even in a lesson for one region. A difference in a feature that's set aside never makes a choice fair.
7. A learner whose description is right, however little it says, finds the sign. The sign gets credit for all that they got right, even if its other hand or another phase is unrecorded.
8. Empty phases at the end of a description never change what it finds.
9. A lesson for a region uses just that region's signs and those with no region. It never shows or counts a sign from another.
10. Nothing that a teacher typed in the demo's sheet is dropped in silence, unless it's in a column of notes.
11. A program that adds the package as README.md says can be released.

## Other rules

### Schemes and signs
- Features and codes ignore only how an accent was typed.
- An invisible character isn't white space, so a code that's only a zero-width space is accepted. A feature's own name may be blank.
- In an entry's name, a look-alike of a hyphen, such as the minus sign U+2212, counts as a letter does. A soft hyphen is invisible.
- One bad sign refuses the whole dictionary, and the first is the one that's reported.

### Comparisons and pairs
- Even the signs for left and right are one sign if they're mirror images, so they're never each other's wrong answers.
- Two signs that each record only one hand could be each other's mirror image, so `compare` finds no difference in their hands, however unlike they are.
- When two signs have as many differences both ways round, the one with fewer gaps counts, and then the one that isn't mirrored. Only `exercise_on` may take the other.
- A mirrored comparison names the first sign's hand, and gives the second sign's code as its mirror image has it.
- A resting hand differs from an active one in each recorded feature, and so does a phase that only one of two signs has. Phases are lined up from the first, so signs that differ by a phase at the start aren't near each other.
- Variants of one entry are never each other's homonyms.
- Two signs are a pair, or a minimal pair, even if one looks like a variant of the other. Only exercises leave those out.

### Exercises
- A seed keeps giving the same exercise for the same dictionary, or the same lesson, from one version of the package to the next. A lesson's needn't be the one that the dictionary gives for that seed, nor a region's the one that a lesson with no region gives.

### Searches
- `find` lists each variant separately. Among signs that confirm as many features, those with no mistake come first, and then the earlier ones. A description that says nothing fits every sign.
- With `allow_mistake`, a stray feature in a phase after the sign's last is forgiven only if the description begins at its first, and one before its first never is.

### Lessons
- A feature's name that only the hands have is unknown for the face, and the other way round. One that both have is two features. A feature of the hands is one feature, whichever hand a gap is in.
- A lesson is refused for its topic first, and then for the first bad feature among those set aside. An unknown region is named as the teacher typed it.
- A region is known if any sign has it, even one that's too unfinished to be in a pair. Signs with no region never make a region known.
- With all the hands' features set aside, a lesson can't tell a resting hand from an active one. Signs with different numbers of phases are never a minimal pair.
- A count in `to_record` is no promise, since the missing codes may turn out to differ.

### The demo's sheet
- A cell with only spaces is empty, but a heading with only spaces is refused. Columns of notes can share a heading, and no others can.
- A row with more or fewer cells than there are headings is refused, even if the extra ones are empty.
- A sign is refused unless its rows all spell its entry and region in exactly the same way, since only one spelling could be given back.
