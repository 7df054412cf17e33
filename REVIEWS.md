# Reviews

## 2027-01-09, at a7e7b6e
**No bug found.**

### What I tried
I added the package to a new program, as README.md says to, and called it from there.
- **Every call, against a model** that I wrote from README.md and NOTES.md, on 6,000 random dictionaries of up to 45 signs. They had gaps, resting hands, mirror pairs, left-handed copies, held and extra phases, regions, features set aside, and schemes with no hand or no face features. Every answer agreed, down to each difference's names and order, and every exercise was fair.
- **Known answers** on 14 sizes from 63 to 300,000 signs, on each side of 512, 16,384 and 65,536. I also timed 50,000 homonyms, 50,000 variants of one entry or two, and one sign of 2,000 phases.
- **Odd names,** as entries and as regions: accents typed apart, "ß", odd spaces, invisible characters and a name of 1 MB.
- **The demo,** on 26 sheets: cut short, repeated, out of order, and with stray quotes, semicolons, CRs or a byte-order mark. Each was read as CSV says, or refused with a message.

### For the owner to decide
Each of these follows README.md or NOTES.md, so none is a bug, but each could hurt a user.
1. **A curly apostrophe makes a variant a wrong answer.** Take "COPO D'ÁGUA" from SP with handshape A, and "COPO D’ÁGUA" (U+2019) from RS with B. They're two entries, and the exercise for the first marks the second wrong. Many editors change the one mark to the other unasked. Should they match, as hyphens do?
2. **One uncoded variant silently takes away exercises, even in another region.** VERDE (A) and AZUL (B), both from SP, each have an exercise. Add VERDE from RS as a bare `Phase {}`, and neither has one, in the dictionary, in a lesson or in SP's lesson. `to_record()` is empty, and SP's lesson never shows that sign. Should some call say which sign is in the way?
3. **A typo in a sign's region still gives a thin lesson without a word.** With two signs from "São Paulo", one from "Sao Paulo" and one from "SP, RS", the lesson for "São Paulo" leaves out the last two. The lesson for "Sao Paulo" is accepted, and is empty. Should a call list the regions, with how many signs each has?
4. **An empty last phase can hide a sign from `find`.** A sign has handshape A and then B. The description "B" finds it, but "B" followed by `Phase {}` doesn't, though that still finds a sign that is only B. A form that always sends all its boxes would lose such signs.
5. **Some calls are slow or large on broad input.** These are on four cores, with 50,000 signs except in the last.
   - `to_record()` took 11 s, where README.md says "a few seconds", on bench/national.stet's signs with no faces recorded, handshape as the topic and all but the eyebrows set aside. On signs that all have one phase it took 23 s.
   - `minimal_pairs()` took 20 s for 500,000 pairs, with the eyebrows as the topic, all else set aside, and all but 10 of those one-phase signs neutral. An exercise took about 3 ms there.
   - The dictionary's exercises for every sign took 2 s with a tenth of the signs uncoded and 7 s with half, against 0.03 s with none. They took over two minutes if all the signs were homonyms, or of just two entries, which no real dictionary would be.
   - On only 10,000 of bench/national.stet's signs, with the eyebrows as the topic and all else set aside, `minimal_pairs()` took 2 GB. Five times the signs would need some 50 GB, and nothing refuses the call.

## 2027-01-09, a second review, at 44db9c5
**One bug found.**

### The bug: a program that adds the package can't be released
- **Input.** Make a project with `stet new app tool`, and run `stet add PATH/TO/THIS/FOLDER libras/signpairs` there, as README.md says. Delete the starter's tests, make this its src/main.stet, and run `stet release`.
  ```stet
  import libras/signpairs { Dictionary, Scheme }

  fn main() { Console.print("{Dictionary.new(Scheme.new([]), []).signs.size}") }
  ```
- **The right answer** is a release, in out/main. SPEC.md asks for "a package that other programs import", and a release is the only build that Stet says to ship. This program has no claim of its own that involves the package.
- **What it did.** It exits with 1 and builds nothing (stet 20270105-b000e3838):
  ```
  deps/libras.signpairs/core/sieve.stet:68: not proved: it needs a `proved require` to give an answer here, and that leads to `Forms.size`, which is ordinary code that may panic or never return
  release: FAILED: the claim at deps/libras.signpairs/core/sieve.stet:68 isn't proved.
  ```
  All three of README.md's examples fail at that line too, and so does `stet prove` in the user's project. `--fresh --thorough` doesn't help, nor does running `stet prove deps` first, though that passes. A program that only calls `Scheme.new` is released.
- **Why it's easy to miss.** The user's `stet run` and `stet build` work. Inside this folder, `stet release` passes for the package and for the demo. test/readme.sh runs the examples from inside it, and never adds the package to another project. I didn't find out whether the toolchain is partly at fault.

### What else I tried
- **Larger and wider dictionaries, against a word-by-word count of my own.** There were 1,900 random ones of up to 70,000 signs, with up to 40 features for a hand, 33 for the face, 440 codes for a feature and about 12 phases. For a sample of each one's signs, `neighbors`, `compare` and `find` agreed, and the exercises were fair. Recording half of the signs left-handed changed none of a lesson's sampled pairs, choices or rows.
- **Other builds.** The answers, seeded exercises included, were the same with and without AVX-512, on one core, in a development build, as JavaScript and as Wasm. This toolchain couldn't build for ARM.
- **One dictionary shared** by 40 parallel callers, by 8 tasks, and by 200 calls under CPU and memory limits, of which 87 were stopped. I also made one in a task that was past its deadline. No answer changed.
- **Seeds.** Over 40,000 seeds, the answer's position and the wrong answers were drawn evenly. The position was even for one seed over many signs too.
- **Times, changing one thing** in about 50,000 signs: the order of the features or the signs, 60,000 codes, 60 more features, held phases, 27 regions, a region for each sign, and a `max_choices` of a million. Nothing was slow. The worst was `find`, at 7 ms a call when every sign was padded with empty phases.

### For the owner to decide
Each of these follows README.md or NOTES.md, so none is a bug, but each could hurt a user.
1. **`exercise_on` can depend on which hand a wrong answer was recorded with.** X has handshape A in both hands, and Y has A in the right and B in the left. Asking for `it.part == :right_hand` gives X no exercise, but gives one if Y is recorded left-handed. A feature can change too. Let the hands be alike, and gaze and mouth each have the mirror pair left and right. If X is (left, left) and Y is (left, right), they differ in the mouth, but with Y recorded left-handed they differ in the gaze. Should either way round count when they tie, as it does in a lesson?
2. **`exercise_on` says nothing about a misspelled feature.** If the scheme's "locação" has its accents typed apart, the signs and `lesson` accept the usual spelling, but `it.feature == "locação"` gives no exercise.
3. **`allow_mistake` doesn't forgive a hand that the learner took to be resting.** In the demo's signs, a description of TRABALHAR's right hand finds it. Adding `left: :resting` finds nothing, since that counts as a mistake in each of the hand's features. Should it be one?
4. **The demo's code "same" hides signs from a learner who is right.** TRABALHAR has an L in both hands, but a description with L in both finds nothing, as the sheet has "same" for the left. README.md offers the demo as the program to start from. Now that a lesson takes a change in both hands as one, should the demo drop "same"?
5. **A scheme can have "" as a code, and then it counts as recorded.** A program that collects its codes from a sheet's cells could add it by accident. Two signs with "" for their handshape are then homonyms with no gaps, and each is a pair with a sign that has A. Should `Scheme.new` refuse a blank code?
6. **Sorting the demo's sheet can move a phase to another sign.** Give MÃE from SP one variant of two phases and then one of a single phase, and sort the rows by entry and phase. The sheet is accepted, and the second phase now belongs to the other variant. Should the sheet have a column that tells variants apart?

## 2027-01-09, the owner's answers
The second review's bug is fixed. So are the first review's question 4, and the second's questions 1, 4 and 5. The other questions are settled as the program answers today.
