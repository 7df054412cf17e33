# Notes

## Open questions
None.

## Rules that must always hold
1. The differences between two signs are the ones I'd count by hand, code by code.
2. Every pair of signs with a single difference is found, and no other pair is passed off as one.
3. A feature that we didn't record is never taken as agreeing, or as differing.
4. A sign made left-handed is the same sign.
5. A learner is never marked wrong for choosing another region's way to sign the same entry, even if that's also how some other entry is signed.
6. A learner whose description is right, however little it says, finds the sign.
7. In a search, a sign gets credit for all that the learner got right about it, even if its other hand or another phase is unrecorded.
8. Two signs are of one entry exactly when their names match by the rule in README.md, and then neither is ever a wrong answer for the other.
9. Nothing that a teacher typed in the demo's sheet is dropped in silence, unless it's in a column of notes.
10. A lesson gives every minimal pair among the signs that it uses, by the rule in README.md, and no other, whichever hand is dominant in either sign.
11. In a lesson too, an unrecorded feature is never taken as agreeing. A sign with a gap in a feature that isn't set aside has no minimal pairs.
12. No lesson marks a learner wrong for choosing any region's way to sign the answer's entry, even a lesson for one region. A difference in a feature that's set aside never makes a choice fair.
13. A lesson for a region uses just that region's signs and those with no region. It never shows or counts a sign from another.
14. A program that adds the package as README.md says can be released.
15. Empty phases at the end of a description never change what it finds.
16. Recording a wrong answer left-handed never changes whether an exercise can offer it.

## Other rules
- A change in both hands is two differences, so it's never one of the dictionary's own pairs. A lesson can take it as one change.
- A sign and its mirror image are one sign, even the signs for left and right, so they're never each other's wrong answers.
- A hand that's left out is unrecorded, and is never taken as resting. Two signs that each record only one hand could then be each other's mirror image, so `compare` finds no difference in their hands, however unlike they are.
- When two signs have as many differences both ways round, the one with fewer gaps counts, and then the one that isn't mirrored. Only `exercise_on` may take the other.
- A phase that only one of two signs has is a difference in each of its recorded features. Phases are lined up from the first, so signs that differ by a phase at the start aren't near each other.
- A resting hand differs from an active one in each recorded feature.
- A mirrored comparison names the first sign's hand, and gives the second sign's code as its mirror image has it.
- Variants of one entry are never each other's pairs, homonyms or undecided neighbors.
- Two signs are a pair even if one of them looks like a variant of the other. Only exercises leave those out.
- A variant with so little recorded that it could be any sign leaves its entry with no exercises.
- Two wrong answers in an exercise are never of one entry, and never look alike.
- `exercise_on` gives a difference's feature and codes as the scheme spells them. A test for any other spelling just finds no exercise.
- A seed keeps giving the same exercise for the same dictionary, or the same lesson, from one version of the package to the next. A lesson's needn't be the one that the dictionary gives for that seed, nor a region's the one that a lesson with no region gives.
- A lesson's features are always named as the hands' or the face's. A name that only the other has is unknown, and one that both have is two features. A feature of the hands is one feature, whichever hand a gap is in.
- A lesson is refused for its topic first, then for the first bad feature among those set aside, and then for its region. An unknown region is named as the teacher typed it.
- A region is known if any sign has it, even one that's too unfinished to be in a pair. Signs with no region never make a region known.
- A lesson for a region can have a minimal pair that no exercise offers, because one of the two looks, or may look, like another region's way to sign the other's entry.
- With all the hands' features set aside, a lesson can't tell a resting hand from an active one. Signs with different numbers of phases are never a minimal pair.
- In what to record next, a sign is only counted if the two have a recorded difference both ways round, and are of different entries. The count is no promise, since the missing codes may turn out to differ.
- In an entry's name, a hyphen is "-" or one of U+2010 to U+2015. A look-alike, such as the minus sign U+2212, counts as a letter does, and a soft hyphen is invisible.
- Features and codes ignore only how an accent was typed.
- An invisible character, such as a zero-width space, isn't white space, so a code that has one isn't blank. A feature's own name may be blank.
- A sign with a blank entry or no phases is refused, and so is a feature that's given two different codes in one place. One bad sign refuses the whole dictionary, and the first is the one that's reported.
- A description's phases have to be consecutive, but can begin at any phase of a sign. `find` lists each variant separately.
- `find` doesn't forgive a phase that the learner skipped or added. With `allow_mistake`, a stray feature in a phase after the sign's last is forgiven only if the description begins at its first, and one before its first never is.
- A hand that's wrongly described as resting is a mistake in each of its recorded features, so `allow_mistake` doesn't forgive it if there are several.
- `find` ranks by how many features are confirmed, then by mistakes, and then by position. Where a description fits one sign in several ways, the one that ranks highest counts. A description that says nothing fits every sign.
- In the demo's sheet, a cell with only spaces is empty, but a heading with only spaces is refused. Columns of notes can share a heading, and no others can. A row with more or fewer cells than there are headings is refused, even if the extra ones are empty.
- In the demo's sheet, a later phase belongs to the row above it, so sorting the rows can move it to another variant with the same entry and region.
- The demo refuses a sign whose rows don't all spell its entry and region in exactly the same way, since only one spelling could be given back.
