# Spanish Scene Builder

A full-screen terminal program for practicing *encima de*, *debajo de*, *al lado de*, *entre*, *a la izquierda de* and *a la derecha de*. A teacher arranges furniture and animals in a room, and picks from the Spanish sentences that describe it. Students get the same objects and those sentences, and build a picture that makes them all true.

    stet build
    tmp/main play examples/two-cats.json    # as a student
    tmp/main make my-room.json              # as a teacher: a new file, or one to change

It needs a terminal of at least 80 columns by 22 rows, and looks best with 256 colors.

## Keys
| Key | In the picture |
|-|-|
| Arrows | Move the cursor. Up goes onto a top, and Down goes under legs |
| Space | Place a thing |
| n, p, w | Choose what to place: the next, the previous, or from the word list |
| Enter | Pick a thing up with whatever is on it, and put it down. Esc cancels |
| x | Remove a thing, with whatever is on it |
| Tab | Go to the sentences, and back |
| ?, q | Help, and quit |

The teacher also has c to change the color, s to save, u to undo, and t to try the exercise as a student. In the sentences, Space picks one, Left and Right show one preposition at a time, and a names every color, to practice adjectives.

A student sees ✓ by a true sentence, ✗ by a false one, and · by one that names something still to be placed.

## What's proved
"True" here is defined in src/meaning.stet, apart from the code. These are about sentences before they're put into words.

- A student's picture counts as solved exactly when every sentence is true of it, wherever the teacher put things.
- No sentence in the teacher's list, in an exercise or in a student's attempt says "the cat" while two cats in that picture fit.
- Every sentence in the teacher's list or in an exercise is true of her picture. An edited file is checked for that as it's read.
- A student's picture and tray always add up to the teacher's objects.
- Nothing floats, overlaps or sticks out of the room. That's checked on every change.
- `play` never changes a file.

## What's only tested
- The Spanish wording. Every noun is tried with every color and article against a textbook's rules, and *del*, the verbs and *otro* by examples.
- That no relation in a picture goes unsaid, that a sensible placement is allowed, and that the teacher's picture can be rebuilt from the tray.
- The drawing, the keys, and showing the marks.
- Saving, including a full disk, a power cut and two teachers saving at once.

## Adding a word
Add a row to the table in src/words.stet, and a drawing to src/art.stet. A feminine noun that begins with a stressed *a* also goes in `starts_with_stressed_a`.
