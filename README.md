# Spanish Scene Builder

A full-screen terminal program for practicing *encima de*, *debajo de*, *al lado de*, *entre*, *a la izquierda de* and *a la derecha de*. A teacher arranges furniture and animals in a room, and picks from the Spanish sentences that describe it. Students get the same objects, with any extras that she adds, and those sentences, and build a picture that makes them all true.

    stet build
    tmp/main play examples/two-cats.json    # as a student
    tmp/main make my-room.json              # as a teacher: a new file, or one to change

It needs a terminal of at least 80 columns by 22 rows, and looks best with 256 colors.

## Keys
| Key | In the picture |
|-|-|
| Arrows | Move the cursor. Up goes onto a top, and Down goes under legs |
| Space | Place a thing |
| n, p, w | Choose what to place: the next, the previous, or from the word list |
| Enter | Pick a thing up with whatever is on it, and put it down. Esc cancels |
| x | Remove a thing, with whatever is on it |
| Tab | Go to the sentences, and back |
| ?, q | Help, and quit |

The teacher also has c to change the color, e to add or take out an extra, s to save, u to undo, and t to try the exercise as a student. In the sentences, Space picks one, Left and Right show one preposition at a time, and a names every color, to practice adjectives.

Two sentences are one fact if they differ only in color words, and each phrase fits the same objects, extras included. A row has [~] if its fact is picked in other words. Space there replaces those picks with this wording, in the first one's place. A file that already has both wordings keeps both.

If someone else has changed the file, a save asks first: r replaces their work, and Esc goes back without saving.

A student sees ✓ by a true sentence, ✗ by a false one, and · by one that names something still to be placed.

## Extras
Extras are spare objects, so that a student has to tell *silla* from *sillón*. In your picture, e makes the thing at "To place" an extra, or takes it out if it already is one. There can be three, and your screen lists them:

    Extras: una silla verde, un perro marrón

Students get them sorted among the other objects, and their help always says that some objects may not be needed. An extra that's placed counts like anything else, so a spare cat becomes one of "los gatos".

A spare duck makes "el pato" ambiguous. Adding one unpicks any such sentence and tells you, and the list then offers "el pato amarillo", or "un pato" if the two look alike. It doesn't reword the sentence, so students get only words that you picked.

## Quizzes
    tmp/main handout my-room.json class Ana Luis "María José"   # a sheet for each, as class/NAME.json
    tmp/main quiz class/Luis.json                               # as a student
    tmp/main grade my-room.json class/*.json                    # the report
    tmp/main play my-room.json class/Luis.json                  # go over his picture, with marks

Give students their sheets, and keep the exercise, which holds your picture. `handout` never replaces a file, so it can be run again for a student who joins late. If `grade` wouldn't accept a file that it keeps as that student's sheet, it says why on standard error, goes on with the other names, and exits with 1. A name is 1 to 40 letters, digits, spaces, hyphens, apostrophes or periods, beginning with a letter.

A quiz has no marks, and no English for nouns or prepositions. s saves the picture into the sheet, and quitting asks first if the one on the screen isn't saved. A save puts a carried thing down where it's drawn, and saves nothing if it can't go there. If the file has changed, a save asks as the teacher's does, but it replaces only a sheet with the same name, objects and sentences.

The report has a line for each student, and then says how many got each sentence right, out of those who started:

    Luis: 1/5, wrong 2 3, unplaced 4 5
    Ana: 5/5
    María José: not started

    1. 2/2 El pato está encima del sillón.
    2. 1/2 El gato negro está encima de la mesa.
    ...

A sheet fits if it has exactly the exercise's objects, extras included, and each of its sentences. So you can drop an unfair sentence afterwards, but not add one, or change the extras. `grade` leaves out a sheet that can't be read, doesn't fit, has a bad name, or has a picture that couldn't be built. It says why on standard error, grades the rest, and exits with 1.

Of the good sheets with one name, the first that's started counts, or the first of all if none is. The others are left out in the same way, each with the name of the file that counted.

A sheet can have at most 10,000,000 bytes. A larger file, a pipe or a device counts at once as a sheet that can't be read, in every command, and a quiz's save doesn't replace one.

## Limits
- Work is saved only when asked, so closing the terminal loses the rest.
- "Entre la silla y la flor" and "entre la flor y la silla" count as different facts, so both can be picked. A sheet keeps the sides in the order that you picked.
- Names that only look alike are different, such as O'Brien and O’Brien, or Işık and IŞIK.
- A field added inside a sentence may make a sheet unreadable.
- `make` needs its folder to exist by the time you save.

## What's proved
The proofs compare the code with three definitions that are written apart from it: what a sentence means (src/meaning.stet), how it's worded (src/grammar.stet), and where things can be (src/layout.stet). They take the word list on trust, and say nothing of a call that panics. They stop short of the keys and the screen, and of the steps that join the proved parts into a command. So it's only tested that `handout` writes the blank sheet described below, that a quiz starts from its sheet's objects, that `handout` checks each file that it keeps, and that `grade` reports every sheet that counts and names the others.

**Marks**
- A student's picture counts as solved exactly when every sentence is true of it, wherever the teacher put things.
- A sentence gets ✓ exactly when it's true. Otherwise it gets ✗ if the picture has a different thing for each one that it names, and · if not. A · always means that the tray has something that the sentence names.
- Neighbors are *al lado de* each other exactly when they're at one level or share some height, by the heights in the word list. That those are the heights on the screen is only tested.
- A student's picture and tray always add up to the objects that they started with. In `play`, those are the teacher's objects and extras.

**Sentences**
- Every sentence is worded as the grammar says: articles, adjectives and verbs agree, *de el* is *del*, and *otro* comes only after a subject of that same kind. That those words mean what's marked is only tested.
- No sentence in the teacher's list, in an exercise or in a student's attempt says "the cat" while two cats in that picture fit, even if every extra is placed.
- Every sentence in the teacher's list or in an exercise is true of her picture, and none has a kind of plural that's ruled out. Which kinds those are is only tested.
- For every relation between things in her picture, the full list has a sentence that fits those things. The list is never out of date.

**Changes**
- A thing that's placed or moved lands where it was put, and a move carries what's on it. A removal takes the thing and what's on it. Everything else stays where it was, except that a small thing goes under legs that are put over it, and comes out when they leave.
- Placing or moving is refused exactly when something would float, overlap or stick out, or furniture would leave the floor. Removing is never refused.
- A change keeps exactly the picked sentences that are still true and unambiguous, and sets a notice if it drops any. Undo brings back the exercise as it was.
- Picking never gives an exercise a second wording of a fact, and never changes another fact's pick. A new wording replaces its fact's picks, in the first one's place, and unpicking drops just the selected sentence. Showing [~] and the notice is only tested.

**Extras**
- No student needs an extra: the teacher's own picture gets full marks, on a sheet made from the exercise as it is now.
- There are at most three, and no two are the same. Only a fourth is refused, which sets a notice and leaves the exercise as it was.
- Adding or taking out an extra leaves her picture and the other extras alone, and can be undone. It keeps exactly the picked sentences that are still unambiguous, and sets a notice if it drops any. Placing, moving, removing and picking never change the extras.

**Saving**
- An exercise that's turned into a file's text opens again as the same exercise. That the teacher's save writes that text is only tested.
- A save replaces someone else's changes only if it's told to replace that very version. Just trying again isn't enough. It's only tested that the program remembers what it opened, and that only r tells a save to replace. In any save, a change by another program at the same instant can be missed.
- Work never counts as saved after a save has failed. The teacher's counts as saved only if it's what the file held when she last opened or saved it. A quiz counts as saved only if the sheet that it last opened or saved has every thing in its place, with a carried one where it's held. It's only tested that the screen draws that picture, that saved work does count as saved, and that quitting asks first.
- Only a save or `handout` writes a file, and `play` and `grade` never do.

**Quizzes**
- A blank sheet and the starting tray give nothing away. They're the very same for any exercises with the same objects and sentences, wherever things were placed, in whatever order, and whichever are extras.
- `quiz` never runs the code that works out whether a sentence is true. What its screen shows is only tested.
- A score is exactly how many of the exercise's sentences are true of the sheet's picture, and each sentence gets the mark that it would in practice. The report's lines, with their order and the count for each sentence, are only tested.
- Of the good sheets with one name, the first that's started counts, or the first of all if none is. No later sheet changes the grade of one that's started, or another student's.
- A sheet that has been read can be marked exactly when it fits, has a valid name, and has a sensible picture made from its objects. Which names are valid, or count as repeats, is only tested.
- `handout` writes files only by a call that never replaces one.
- A quiz's save writes the same sheet with the new picture, which has a carried thing where it was held, and writes nothing if it can't go there. It replaces only a sheet with the same name, objects and sentences.
- Every read of a sheet is limited to 10,000,000 bytes, and comes after a check of what kind of file it is. That the check refuses a pipe or a device is only tested, and it can miss one that's put there at that very instant.

## What's checked as it runs
- Nothing floats, overlaps or sticks out of the room. That's checked on every change, and the check is proved to accept exactly the pictures that src/layout.stet allows.
- An exercise is checked as it's read, for a sensible picture, at most three different extras, and sentences that describe the picture and can't mean an extra. `quiz` checks that a sheet's sentences name just its objects, with no ambiguity.

## What's only tested
- That the Spanish means what's marked. A strict reader (src/reader.tests) turns the words back into a sentence, for every form of sentence, for every phrase, and for the rows on both screens.
- The word list: each noun with each color and article against a textbook's rules, and which things have tops.
- When a color is named, which plurals are offered, and what each preposition's tab lists.
- The keys, including that a student can rebuild the teacher's picture with them, and showing the marks and notices.
- That the sentences and marks on the screen are about the picture that's drawn, even while a thing is carried.
- That each thing is drawn whole, in its own columns and resting on its base, in the color that it's called, and that it shows against what's behind it with 16 colors too.
- That *al lado de* goes by the heights that are drawn, and that an edge shows where two things of one color touch.
- Each noun's drawing and English, against a picture dictionary (src/dictionary.tests), and the help for each preposition, with examples of what's marked.
- Saving with a full disk, a power cut and two teachers at once, and that nothing is saved until she asks.
- That someone else's work is replaced only by r, after the question about that version was shown.
- That a quiz shows no marks and translates nothing, and that every sheet that's handed out opens in it.
- That a full disk, a power cut or two runs at once leave no half-written sheet, and that a quiz asks before it quits or replaces another version.
- That `handout` is quiet about a kept file just when `grade` would accept it as that student's.
- That a sheet and an exercise aren't taken for each other, and that a folder is called a folder.
- That only the teacher's screen lists the extras, and that an exercise from before there were extras opens with none.

The dictionary, and the English that the tests expect of the help, were checked by eye. No Spanish speaker has reviewed the wording.

## Adding a word
Add a drawing to src/art.stet, and a row with its height to the table in src/words.stet. The tests then ask for its entry in src/dictionary.tests. A feminine noun that begins with a stressed *a* also goes in `starts_with_stressed_a`.
