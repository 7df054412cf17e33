# signpairs
This Stet package finds the signs in a sign language dictionary that learners could confuse. You describe each sign's handshape, place, movement and face, and it lists the pairs that differ in just one feature. It also builds contrast exercises from those pairs, and finds signs from a learner's partial description. It allows for left-handed signers, regional variants and features that nobody has recorded yet.

It was written for teachers of Brazilian Sign Language (Libras), but the features and their codes are your own.

## Find the pairs in a dictionary
Make a project, and add the package to it.

```sh
stet new app tool empty
cd app
stet add PATH/TO/THIS/FOLDER libras/signpairs
```

A `Scheme` lists your features and their codes, and a `Dictionary` holds the signs that you write in them. Save this program as src/main.stet.

```stet
import libras/signpairs { Dictionary, Feature, Phase, Scheme, Sign }

fn one_handed(entry: Str, handshape: Str, place: Str) -> Sign {
  phase = Phase { right: :active([("handshape", handshape), ("place", place)]), left: :resting }
  Sign { entry, region: "SP", phases: [phase] }
}

fn main() {
  scheme = Scheme.new(hand: [
    Feature { name: "handshape", codes: ["S", "L"] },
    Feature { name: "place", codes: ["forehead", "mouth", "chin"], mirror_pairs: [("left ear", "right ear")] },
  ])

  dictionary = Dictionary.new(scheme, [
    one_handed("APRENDER", "S", "forehead"),
    one_handed("SÁBADO", "S", "mouth"),
    one_handed("QUEIJO", "L", "chin"),
  ])

  // A sign is known by its position in that list.
  signs = dictionary.signs[..]
  for pair in dictionary.pairs() {
    Console.print("{signs[pair.first].entry} and {signs[pair.second].entry} differ in {pair.difference.feature}")
  }

  if dictionary.exercise(0, seed: 7) is some(exercise) {
    Console.print("Choose from {exercise.choices.map(choice => signs[choice].entry).join(", ")}")
  }

  // A learner saw an L in a signer's left hand.
  for found in dictionary.find([Phase { left: :active([("handshape", "L")]) }]) {
    Console.print("You may have seen {signs[found.sign].entry}")
  }
}
```

Run it with `stet run src/main.stet`, and it prints these lines.

```text
APRENDER and SÁBADO differ in place
Choose from SÁBADO, APRENDER
You may have seen QUEIJO
```

Mark a hand that isn't used as `:resting`, as this does. A hand or a feature that you leave out is unrecorded, and **a sign with anything unrecorded has no pairs or exercises.**

A dictionary has these calls.

| Call | What it does |
|-|-|
| `pairs()` | It lists every two signs of different entries that are recorded in full and have exactly one difference. |
| `neighbors(sign)` | It lists one sign's pairs, its homonyms, and the signs that are undecided until more is recorded. |
| `compare(first, second)` | It gives each difference between two signs, and counts the gaps, where a feature is unrecorded. |
| `are_variants(first, second)` | It says whether two signs are ways to sign one entry. |
| `exercise(answer, seed)` | It puts the answer among up to three fair wrong answers, or returns none if there aren't any. `max_choices` changes the number. |
| `exercise_on(answer, is_wanted, seed)` | It does the same for the differences that you choose, such as `it => it.feature == "handshape"`. |
| `find(description)` | It lists the signs that the description doesn't rule out, best first. `allow_mistake: true` forgives one feature. |
| `lesson(topic, set_aside)` | It makes a [lesson](#make-a-lesson-on-one-feature) on one feature. |
| `lesson_for(region, topic, set_aside)` | It makes a lesson [for one region](#keep-a-lesson-to-one-region). |

It's [proved](#whats-proved) that the counts are the ones you'd get by hand, that no pair is missed, and that a regional variant is never a wrong answer. That a seed keeps giving the same exercise, and that no call panics or hangs, is [only tested](#whats-only-tested). Read the [limits](#limits) before you publish.

## Read signs from a spreadsheet
demo/ is a fuller program to start from, which reads its signs from demo/signs.csv. In this folder, build it with `stet build demo/main.stet -o tmp/demo`, and run `tmp/demo`. Its signs are simplified or made up.

Give each hand its real codes, as the demo does, since a shorthand such as "same" would hide the sign from a learner who describes both hands. A heading in its sheet has to be exactly "entry", "region" or "phase", or begin with "right ", "left ", "face " or "note". Columns of notes are ignored, and so is an empty column with no heading. Any other column refuses the sheet.

## Make a lesson on one feature
A lesson finds wider pairs than the dictionary does, such as a handshape that changes in both hands. It calls them [minimal pairs](#what-a-minimal-pair-is). It has one feature as its *topic*, and compares signs as if the scheme didn't have any that you *set aside*. Name each feature as the hands' or the face's. An unknown feature, or a topic that's also set aside, is refused with a `LessonError`.

```stet
import libras/signpairs { Dictionary, Feature, Hand, Phase, Scheme, Sign }

// Nobody has recorded these signs' faces yet.
fn two_handed(entry: Str, take hand: Hand) -> Sign {
  Sign { entry, phases: [Phase { right: hand, left: hand }] }
}

fn main() {
  scheme = Scheme.new(
    hand: [
      Feature { name: "handshape", codes: ["B", "L", "S"] },
      Feature { name: "place", codes: ["chin", "chest"] },
    ],
    face: [Feature { name: "expression", codes: ["neutral", "sad"] }],
  )

  dictionary = Dictionary.new(scheme, [
    two_handed("CASA", :active([("handshape", "B"), ("place", "chest")])),
    two_handed("TRABALHAR", :active([("handshape", "L"), ("place", "chest")])),
    two_handed("CARRO", :active([("handshape", "S")])),
  ])

  signs = dictionary.signs[..]
  lesson = dictionary.lesson(:hand("handshape"), set_aside: [:face("expression")])
  for pair in lesson.minimal_pairs() {
    parts = pair.differences.map(each => "the {each.part.label}").join(" and ")
    Console.print("{signs[pair.first].entry} and {signs[pair.second].entry} differ in {parts}")
  }

  if lesson.exercise(0, seed: 7) is some(exercise) {
    Console.print("Choose from {exercise.choices.map(choice => signs[choice].entry).join(", ")}")
  }

  for row in lesson.to_record() {
    name = match row.feature { :hand(name) | :face(name) => name }
    Console.print("Record the {name} of {signs[row.sign].entry}, for up to {row.count} pairs")
  }
}
```

```text
CASA and TRABALHAR differ in the right hand and the left hand
Choose from CASA, TRABALHAR
Record the place of CARRO, for up to 2 pairs
```

A lesson has these calls.

| Call | What it does |
|-|-|
| `minimal_pairs()` | It lists every minimal pair once, in order, with its earlier sign first. |
| `minimal_pairs_of(sign)` | It lists one sign's minimal pairs in order, with that sign first. |
| `exercise(answer, seed)` | It puts the answer among up to three of its minimal pairs, and says how each differs. It's fair by the dictionary's rules, but a difference that's set aside doesn't count. `max_choices` changes the number. |
| `to_record()` | It lists the signs whose gaps are all in one feature, which isn't the topic. Each row counts the signs that would be its minimal pairs if gaps in that feature were allowed, in either sign. The highest count comes first, and a count of 0 is left out. |
| `sign_count()` | It counts the signs in its dictionary, even if it doesn't use them all. |

### Keep a lesson to one region
`lesson` mixes the signs of every region. `lesson_for` uses just one region's signs, and those with no region, which are used everywhere.

```stet
import libras/signpairs { Dictionary, Feature, Phase, Scheme, Sign }

fn sign(entry: Str, region: Str, handshape: Str) -> Sign {
  phase = Phase { right: :active([("handshape", handshape)]), left: :resting }
  Sign { entry, region, phases: [phase] }
}

fn main() {
  scheme = Scheme.new(hand: [Feature { name: "handshape", codes: ["B", "L", "V"] }])
  dictionary = Dictionary.new(scheme, [
    sign("VERDE", "São Paulo", "V"),
    sign("ROXO", "Rio Grande do Sul", "L"),
    sign("AZUL", "", "B"),
  ])

  signs = dictionary.signs[..]
  lesson = dictionary.lesson_for("Rio Grande do Sul", :hand("handshape"))
  for pair in lesson.minimal_pairs() {
    Console.print("Contrast {signs[pair.first].entry} with {signs[pair.second].entry}")
  }
}
```

```text
Contrast ROXO with AZUL
```

## Limits
- **A straight and a curly apostrophe make two names.** "COPO D'ÁGUA" and "COPO D’ÁGUA" are different entries, so one can be a wrong answer for the other. Many editors change the mark unasked, so check that you use just one kind.
- **An uncoded variant takes away its entry's exercises,** whichever region it's from. A variant with nothing recorded could look like any sign of its length or less, so no choice is certainly wrong, even in a lesson for another region. That entry isn't offered in other entries' exercises either.
- **A typo in a sign's region silently leaves it out of that region's lesson.** A sign from "Sao Paulo" isn't in the lesson for "São Paulo", and nothing warns you.
- **A hand that's wrongly described as resting is a mistake in each of its recorded features.** So `allow_mistake` doesn't forgive it if there are several.
- **`exercise_on` gives features and codes as the scheme spells them.** If your test spells one in another way, even with just an accent typed differently, it finds no exercise.
- **Sorting the demo's sheet can move a phase to another variant** with the same entry and region, since a later phase belongs to the row above it.
- **A broad lesson can be slow.** On 50,000 unfinished signs, with nearly every feature set aside, `to_record()` took 10 to 25 seconds. Its `minimal_pairs()` takes about 250 bytes for each pair, and there can be many millions, so ask such a lesson about one sign at a time.
- **Your first release can take over two minutes,** since `stet release` proves some of the package's claims again.

## How signs are compared
- **A sign** is a list of phases, and each has codes for the right hand, the left hand and the face. Each feature of each of those counts as one difference. If you code a dominant and a non-dominant hand, give the dominant one as `right`.
- **A feature that you leave out is unrecorded.** It's a *gap*, which is neither a difference nor an agreement. A hand that you leave out is unrecorded too, and is never taken as resting, so **that sign has no pairs or exercises,** except in a lesson that sets all the hands' features aside. Mark a hand that isn't used as `:resting`.
- **Either hand can be dominant.** Two signs are also compared with one of them mirrored, and the closer way counts. Mirroring swaps the hands for the whole sign, and swaps the codes in your `mirror_pairs`. List every code that names a left or a right there.
- **`exercise_on` takes a tie either way round.** A sign with A in both hands differs from one with A and B in the left hand as written, and in the right hand mirrored. Such a pair can be offered if either difference is wanted. Its contrast gives the wanted one, or the one as written if both are.
- **Regional variants** are signs with the same `entry`. A wrong answer is never a variant of the right one, nor another entry's sign that looks, or may look, like such a variant.
- **Entries' names** match whatever their case, and however an accent was typed, though accents themselves count. So "BOM DIA", "bom  dia" and "BOM-DIA" are one entry. Each name is given back as you typed it.
  - An invisible character (one that Unicode calls default ignorable) counts as if it weren't there.
  - Any run of white space, hyphens, dashes (U+2010 to U+2015) and underscores counts as one space, or as nothing at either end. A name with nothing left is refused as blank.
  - Nothing else is guessed, so "BOMDIA" is another entry, and can be a wrong answer for "BOM DIA".
  - Two meanings that share a name, such as MANGA, are one entry unless you name them apart, as in "MANGA (fruta)" and "MANGA (roupa)".
- **`find` doesn't forgive a skipped or added phase.** A description can begin at any phase of a sign, but has to go on from there in order, and `allow_mistake` still forgives only one feature. An empty `Phase {}`, which gives no code and no resting hand, can stand for one that the learner missed. Empty phases at the end are ignored, so a search form can send its unused boxes.
- **A code that isn't in your scheme is refused,** so a typo can't become a difference.
- **A scheme with a blank code is refused,** so an empty cell can't count as recorded. A code is blank if it's empty or only white space. "-" and "_" are allowed, and no code is trimmed.

### What a minimal pair is
Two signs of different entries are a **minimal pair** when both are recorded in full, they have a difference both as written and with the second mirrored, and at least one of those ways round their differences are *one change*:
- They're all in the topic, and between two codes, never a resting hand or a missing phase.
- Within one hand, or the face, they all have the same code in the first sign, and all the same code in the second.
- If both hands change, the left hand's two codes are the right hand's, or both are their mirror images.

That needn't be the closer way round, so `compare` may give other differences. If both ways are one change, the one with fewer differences counts, and then the unmirrored one.

### What a region's lesson uses
- **Its calls show and count only the signs that it uses.** Signs keep their positions, and one that it doesn't use has no minimal pairs and no exercise.
- **Its exercises are still fair to a learner from elsewhere.** A wrong answer never looks like any region's way to sign the answer's entry.
- **Regions match as entries' names do,** so "São Paulo" and "SÃO-PAULO" are one, and a sign whose region is blank by that rule has none. Nothing else is guessed: "SP" isn't "São Paulo", and "SP, RS" is one region of its own. List a sign once for each region that uses it.
- **A region that no sign has, or a blank one, is refused** with a `RegionError`. A `LessonError` comes first.

## Speed
For each code, the package keeps a bitmap of the signs that have some other code there, so a few vector instructions compare one feature of 512 signs. `Dictionary.new` finds every sign's neighbors that way, and the later calls read them back. If they're too many to keep, as in a much larger dictionary or one full of gaps or homonyms, it leaves some to be found on each call. `new`, `pairs` and `find` use all the cores.

These times are from bench/publishing.stet, with 50,000 made-up signs of one to three phases, on a shared machine with four x86-64 cores and AVX-512. Build it with `stet build bench/publishing.stet -o tmp/publishing`, and run `tmp/publishing 50000 20`.

| Job | Time |
|-|-:|
| `Dictionary.new` | 40 ms |
| `pairs`, which returns 150,000 | 15 ms |
| `neighbors` of every sign | 20 ms |
| `compare` for 5,000 pairs of signs | 5 ms |
| An exercise for every sign | 20 ms |
| `find` for 5,000 descriptions, with 29 million matches in all | 110 ms |

The whole run takes about 0.2 s, or 0.3 s on one core. Its peak is 135 MB, of which the signs as you give them are 70 MB and the list of pairs about 25 MB.

A lesson groups the signs by what they have outside its topic, and compares a sign with its own group when you ask about it. It keeps no pairs, so it's as quick to make however many it has. With handshape as the topic, making the lesson, both whole lists and every sign's exercise take about 0.1 s for those 50,000 signs, or 0.2 s with the face set aside. Those times are from bench/lessons.stet, which takes the number of signs. A lesson for the region that has half of those signs takes about half as long. With all else set aside there are about 90 million minimal pairs, and one sign's list or exercise takes about 1 ms or less. The whole lists compare every two signs of a group, which is why they're [slow for a broad lesson](#limits).

## What's proved
These hold for every scheme and dictionary, vector code included. laws.stet states the main rules in the teachers' words, and the rest are claims at the top of each call.

### A dictionary
- **Codes.** No scheme has a blank code, among a feature's codes or in its mirror pairs.
- **Loading.** `Dictionary.new` accepts the signs exactly when each has an entry that isn't blank, has a phase, uses only the scheme's features and codes, and never gives a feature two different codes at once.
- **Entries.** Two signs are variants exactly when their names match by [the rule above](#how-signs-are-compared).
- **Counting.** `compare` counts the differences and gaps as you would by hand, whichever way round is closer. It finds no gaps exactly when both signs are recorded in full. Pairs, neighbors and exercises go by the same count.
- **Handedness.** A sign has no difference from its mirror image, and any other sign has as many differences and gaps with the one as with the other. Taking two signs in the other order changes no count.
- **`pairs`** returns every two signs of different entries that are recorded in full and have one difference, once each and in order, and nothing else. Each pair names the phase, the hand or face, the feature and the codes that differ. It's mirrored only if it has to be.
- **`neighbors`** returns all of a sign's pairs, homonyms and undecided signs, in order, and no others. An undecided sign is of another entry and has at most one difference, but one of the two has a gap.
- **`find`** returns just the signs that a description doesn't rule out, with those that confirm the most first. It refuses only a description that's miscoded.
  - A description that's true of a sign, or of some of its phases in a row, finds that sign.
  - Empty phases at the end of a description change nothing in the answer.
  - Each match has the right counts for the way that the description fits it best, from any phase that leaves room and with either hand dominant. The best fit confirms the most, so with `allow_mistake` it can have a mistake though another fit has none.

### A lesson
- **Making one.** It's refused exactly when it names an unknown feature or sets its topic aside, or when its region is blank or one that no sign has. Otherwise it has the topic that you named, and sets aside just the features that you did.
- **Regions.** A lesson for a region uses just that region's signs and those with no region. Any other lesson uses every sign. No minimal pair, exercise or row of `to_record` shows a sign that it doesn't use, and naming a region loses no minimal pair among those that it does.
- **Minimal pairs.** The whole list, and each sign's, have just the pairs that meet [the rule above](#what-a-minimal-pair-is), once each and in order. Each pair is mirrored or not as that rule says, and has the right number of differences.
  - It doesn't matter which sign comes first, or which hand is dominant in either.
  - A sign with a gap in a feature that isn't set aside has no minimal pairs.
- **`to_record`** lists each sign whose gaps are all in one feature, other than the topic, unless its count is 0. It lists no others. Each row has the right feature and the exact count, and the highest count comes first.

### An exercise, from a dictionary or a lesson
- **Choices.** It offers its answer and at least one wrong answer, repeats no choice, and keeps to `max_choices`.
- **Wrong answers.** Each is a pair with the answer, or in a lesson a minimal pair, and `contrasts` has just those pairs. With `exercise_on`, each has a difference that you wanted, and is mirrored only if it has to be or if you didn't want the one as written.
- **Handedness.** In a dictionary's exercise, a wrong answer that's recorded left-handed has the same differences to be offered for, and is fair beside the same choices.
- **Fairness.** Every choice has a recorded difference from every variant of every other choice's entry, from any region and with either hand dominant. So a regional variant is never a wrong answer. In a lesson, that difference is in a feature that isn't set aside.
- **Size.** It has fewer than `max_choices`, or is missing, only when those rules let no other wrong answer join it, either way round. Another seed may give a longer one.

### Where the proofs stop
- They cover calls that return. That a call with good input doesn't panic or hang is only tested.
- For `compare` and minimal pairs, only the number of differences is proved. The phase, hand, feature and codes that each one names are only tested, and so is their order.
- `exercise_on` is proved for an `is_wanted` that looks the difference up in a list. That stands for any that depends on the difference alone.
- They trust Stet's libraries: that parallel work gives a plain loop's result, that a shuffle only reorders, and that `unicode` is right about case, accents and invisible characters.

## What's only tested
The tests compare each call with a plain version that works on the teachers' own words (tests/plain.tests and tests/plain_lesson.tests), or with examples. test/full_size.stet checks a sample of the answers for 30,000 signs, test/large_lessons.stet does so for lessons on 50,000, and test/same_answers.stet checks that three large runs and two lessons keep giving the same answers. Besides the gaps above, the following rest on tests alone.
- The proofs don't say which schemes without a blank code `Scheme.new` accepts.
- They don't say which characters count as white space, hyphens, dashes or underscores. A test tries every character.
- They don't say which mistake a refusal reports, or how it's worded.
- They don't cover the `is_mirrored` that `compare` gives.
- They don't say which of the fair choices an exercise draws, or in what order. Tests show that a seed keeps giving the same exercise, even if a wrong answer is recorded again left-handed.
- The demo is only tested, and test/readme.sh checks that the examples on this page print what's shown.
- test/release.sh checks that one program that adds the package can be released. slow/releases.sh tries every call and these examples, so run it by hand after you change a claim.

## What's checked at run time
A sign's position is checked on each call, and one that's out of range panics, as does a `max_choices` below 2. Positions are stored in 32 bits, so a dictionary of over 4 billion phases would panic too.
