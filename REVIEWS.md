# Reviews

## 2027-01-09, at a7e7b6e
**No bug found.**

### What I tried
I added the package to a new program, as README.md says to, and called it from there.
- **Every call, against a model** that I wrote from README.md and NOTES.md, on 6,000 random dictionaries of up to 45 signs. They had gaps, resting hands, mirror pairs, left-handed copies, held and extra phases, regions, features set aside, and schemes with no hand or no face features. Every answer agreed, down to each difference's names and order, and every exercise was fair.
- **Known answers** on 14 sizes from 63 to 300,000 signs, on each side of 512, 16,384 and 65,536. I also timed 50,000 homonyms, 50,000 variants of one entry or two, and one sign of 2,000 phases.
- **Odd names,** as entries and as regions: accents typed apart, "ß", odd spaces, invisible characters and a name of 1 MB.
- **The demo,** on 26 sheets: cut short, repeated, out of order, and with stray quotes, semicolons, CRs or a byte-order mark. Each was read as CSV says, or refused with a message.

### For the owner to decide
Each of these follows README.md or NOTES.md, so none is a bug, but each could hurt a user.
1. **A curly apostrophe makes a variant a wrong answer.** Take "COPO D'ÁGUA" from SP with handshape A, and "COPO D’ÁGUA" (U+2019) from RS with B. They're two entries, and the exercise for the first marks the second wrong. Many editors change the one mark to the other unasked. Should they match, as hyphens do?
2. **One uncoded variant silently takes away exercises, even in another region.** VERDE (A) and AZUL (B), both from SP, each have an exercise. Add VERDE from RS as a bare `Phase {}`, and neither has one, in the dictionary, in a lesson or in SP's lesson. `to_record()` is empty, and SP's lesson never shows that sign. Should some call say which sign is in the way?
3. **A typo in a sign's region still gives a thin lesson without a word.** With two signs from "São Paulo", one from "Sao Paulo" and one from "SP, RS", the lesson for "São Paulo" leaves out the last two. The lesson for "Sao Paulo" is accepted, and is empty. Should a call list the regions, with how many signs each has?
4. **An empty last phase can hide a sign from `find`.** A sign has handshape A and then B. The description "B" finds it, but "B" followed by `Phase {}` doesn't, though that still finds a sign that is only B. A form that always sends all its boxes would lose such signs.
5. **Some calls are slow or large on broad input.** These are on four cores, with 50,000 signs except in the last.
   - `to_record()` took 11 s, where README.md says "a few seconds", on bench/national.stet's signs with no faces recorded, handshape as the topic and all but the eyebrows set aside. On signs that all have one phase it took 23 s.
   - `minimal_pairs()` took 20 s for 500,000 pairs, with the eyebrows as the topic, all else set aside, and all but 10 of those one-phase signs neutral. An exercise took about 3 ms there.
   - The dictionary's exercises for every sign took 2 s with a tenth of the signs uncoded and 7 s with half, against 0.03 s with none. They took over two minutes if all the signs were homonyms, or of just two entries, which no real dictionary would be.
   - On only 10,000 of bench/national.stet's signs, with the eyebrows as the topic and all else set aside, `minimal_pairs()` took 2 GB. Five times the signs would need some 50 GB, and nothing refuses the call.
