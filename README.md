# Spanish Scene Builder

This is a full-screen terminal program for practicing *encima de*, *debajo de*, *al lado de*, *entre*, *a la izquierda de* and *a la derecha de*. A teacher arranges furniture and animals in a room, and picks from the Spanish sentences that describe it. Students get her objects and those sentences, and build any picture that makes them all true.

It needs a terminal of at least 80 columns by 22 rows, and looks best with 256 colors.

## From a picture to a grade
Build the program, and start an exercise.

    stet build
    tmp/main make tmp/cat.json

1. Press Space to stamp a table.
2. Press n seven times, until "To place" says *un gato marrón*. Press Up and then Space to stamp the cat on the table.
3. Press Tab to go to the sentences, and Space to pick *El gato está encima de la mesa.*
4. Press s to save, and q to quit.

Hand out a sheet to each of two students, and take the quiz as Ana.

    tmp/main handout tmp/cat.json tmp/class Ana Luis
    tmp/main quiz tmp/class/Ana.json

Press Space to place the table, and Up and then Space to place the cat. Press s and then q. Now grade the class.

    tmp/main grade tmp/cat.json tmp/class/*.json

The report gives each student's score, and then how many of those who started got each sentence right.

    Ana: 1/1
    Luis: not started

    1. 1/1 El gato está encima de la mesa.

## Using it
In the picture, the arrows move the cursor, Space places a thing, Enter picks it up or puts it down, and x removes it. Press ? for the other keys. The teacher can also press u to undo, and t to try her exercise.

**Practice.** `tmp/main play examples/two-cats.json` marks each sentence as the student builds: ✓ if it's true, ✗ if it's false, and · if it names something still to be placed. Give `play` a sheet after its exercise to go over that student's picture. A quiz has no marks, and translates nothing.

**Extras.** The teacher's e adds the thing at "To place" as a spare object, or takes it out again. There can be three. They make a student tell *silla* from *sillón*.

**Wordings.** In the sentences, a names every color. A row has [~] if its fact is already picked in other words, and Space then changes that pick to this wording.

**Saving.** If someone else has changed the file, a save asks first. Press r to replace their work, or Esc to go back.

**Sheets.** Give students their sheets, and keep the exercise, which shows your picture. `handout` never replaces a file, so you can run it again for a student who joins late. A sheet fits if it has exactly the exercise's objects and each of its sentences. So you can drop an unfair sentence after a quiz, but you can't add one or change the extras.

**Grades.** A student's first started sheet counts, or their first if none is started. `grade` leaves out their others, and any sheet that's damaged or doesn't fit. It says why on standard error, grades the rest, and exits with 1. `handout` warns in the same way about a file that it keeps, if that wouldn't be graded as that student's.

## Limits
- Work is saved only when asked, so closing the terminal loses the rest.
- `make` needs its folder to exist by the time you save.
- "Entre la silla y la flor" and "entre la flor y la silla" count as different facts, so both can be picked. A sheet keeps the sides in the order that you picked.
- A name is 1 to 40 letters, digits, spaces, hyphens, apostrophes or periods, beginning with a letter. Names that only look alike are different, such as O'Brien and O’Brien, or Işık and IŞIK.
- A sheet can have at most 10,000,000 bytes. A larger file, a pipe or a device is refused at once.
- A field added inside a sentence may make a sheet unreadable.
- If another program changes a file at the very instant that it's checked or saved, that can be missed.
- The program may read any file, so that `handout` can check a kept sheet that's a link out of its folder. It may write only the files and folders on its command line.

## What's proved
`stet prove` checks the code against separate definitions of what a sentence means, how it's worded and where things can be. The proofs take the word list on trust, and cover the calls that don't panic.

**Sentences**
- Every sentence is worded as the grammar says: articles, adjectives and verbs agree, and *de el* is *del*.
- No sentence in the teacher's list, an exercise or a student's attempt says "the cat" while two cats in that picture fit, even if every extra is placed.
- Every sentence in her list or her exercise is true of her picture, and the full list covers every relation in it.

**Changes**
- A thing lands where it's put, and a move or a removal takes what's on it along. Placing or moving is refused exactly when something would float, overlap or stick out, or furniture would leave the floor.
- A change to the picture or the extras keeps exactly the picks that are still true and unambiguous. Undo brings back the exercise as it was.
- Picking never adds a second wording of a fact, or changes another fact's pick.
- There are at most three extras, and a student's picture and tray always add up to the objects that they started with.

**Marks and grades**
- A sentence is marked right exactly when it's true, and a picture is solved exactly when every sentence is.
- A score is exactly how many of the exercise's sentences are true of the sheet's picture. The teacher's own picture gets full marks, with no extra placed.
- Of the good sheets with one name, the first that's started counts, or the first of all if none is.
- A blank sheet and the starting tray are the same wherever things were placed, and whichever are extras. `quiz` never runs the code that works out whether a sentence is true.

**Files**
- An exercise that's turned into text opens again as the same exercise.
- A save replaces someone else's changes only if it's told to replace that very version. A quiz's save replaces only a sheet with the same name, objects and sentences, and has a carried thing where it was held.
- Work counts as saved only if it's what the file held when it was last opened or saved.
- Only a save or `handout` writes a file, and `handout` does so by a call that never replaces one.
- Every read of a sheet is limited to 10,000,000 bytes.

Two rules are checked on every call, by checks that are proved right. Each change has to leave a picture in which nothing floats, overlaps or sticks out, and each exercise that's read has to have sentences that describe its picture.

## What's only tested
`stet test --scripts` tests the rest:
- The steps that join the proved parts into a command, such as what `handout` and the teacher's save write, what a quiz starts from, and which sheets reach the report.
- The keys and screens, including the marks, the notices, and that a quiz shows no marks or translations.
- That the Spanish means what's marked, when a color is named, and which plurals are offered.
- Each noun's forms, English and drawing, and that *al lado de* goes by the heights that are drawn.
- That quitting asks first, and that only r replaces someone else's work, after the question was shown.
- Saving with a full disk, a power cut or two programs at once.
- Which names are valid or repeated, the refusal of a pipe or a device, the report's lines, and the warnings of `grade` and `handout`.

The tests' dictionary and the help's English were checked by eye. No Spanish speaker has reviewed the wording.

NOTES.md has the finer rules. AGENTS.md is a map of the code and the tests, and says how to add a word.
