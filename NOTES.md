# Notes

## Rules that must always hold
1. A student's picture is accepted if it makes all the sentences true, even if it isn't the teacher's, and never if one is false. *Al lado de* goes by the heights that are really drawn.
2. A sentence never says "the cat" when two cats fit the description, even if one is an extra.
3. The Spanish is right: articles, adjectives and verbs agree with their nouns, and "de el" is always "del".
4. Every sentence that the teacher is offered is true of her picture. So every exercise can be solved, and no student needs an extra: her own picture gets full marks.
5. The picture makes sense: nothing floats, and no two things are in one place.
6. A saved exercise is never damaged, or changed by a student or by `handout`, and no sheet is left half-written.
7. A sentence that's true of a picture stays true of it in later versions, so a saved exercise still opens and can be solved.
8. Someone else's work is replaced only by r, pressed after the question about that very version was shown.
9. Nothing gives the answer away. A sheet depends only on the name, the objects and the sentences, never on where or in what order the teacher placed things. Nothing in a tray, a word list or a sheet sets an extra apart. Nothing on a quiz's screen depends on whether a sentence is true.
10. A score is exactly how many of the exercise's sentences are true of the student's saved picture, whatever else is written in their file. Nobody is graded on a sentence that isn't on their sheet.
11. A quiz counts as saved only if the sheet that it last opened or saved holds the very picture that's drawn, with every thing in its place.
12. No blank or unreadable file costs a student their grade, and no later sheet changes the grade of one that's started.
13. Picking never gives an exercise a second wording of a fact, and never changes another fact's pick.

## Other rules
### The room
- The room is 8 columns wide, and a pile is at most 3 things high, not counting what's under it. Furniture stays on the floor. Only furniture, boxes and books can have things on them.
- Furniture with legs can be put over a small thing on the floor, but not over a pile. When it's moved or removed, what was under it stays on the floor.
- Where two things of one color touch, the edge between them is drawn in another shade, on the lower thing, or else on the left one. With no colors there's no edge.
- With only 16 colors, the floor is gray. The backs of sofas and armchairs and the covers of beds are light gray, and so is an edge, unless it's between red, green or blue things.

### Sentences
- Left and right are the viewer's. They hold at any distance and height, if the two things share no column. *Entre* needs one on each side, in either order.
- *Encima de* holds for a whole pile, so a cat on a box on a table is on the table. Nothing is *encima de* a thing that's under furniture. *Debajo de* is anything lower in the same column.
- *Al lado de* needs neighboring columns, and either the same level in a pile or drawings that share some height, even one pixel. Furniture counts from the floor up to the surface that things rest on, without its back, arms or headboard. What's under furniture counts as on the floor.
- A color is named only if it tells two things apart, unless the teacher asks for every color. Identical things are "un gato" (with *hay*), "otro gato", "dos gatos" or "los gatos".
- "Los gatos" means all the cats in the picture, and needs at least two. For a student that's their own picture, even with a third cat in the tray. "Entre los gatos" needs one of them on each side.
- A plural that could be read in two ways isn't offered, such as "Los gatos están encima de las sillas" or "al lado de la mesa".

### Making an exercise
- Two sentences are one fact if they differ only in color words, and each phrase fits the same objects, extras included. A new wording replaces all of its fact's picks, in the first one's place. If a file or a change leaves two picks of one fact, both stay until then.
- A change to the picture or the extras unpicks the sentences that it makes false or ambiguous, and says so. It never rewords one.
- An extra may look just like a thing in the picture, and it counts when things are named. So her only cat is "el gato negro" if there's a spare gray one, and "un gato" if there's a spare black one. A file is damaged if it has more than three extras, the same one twice, or one that makes a sentence ambiguous.
- Only the teacher's screen lists the extras. Students get them sorted among the other objects, and their help always says that some objects may not be needed. One that's placed counts like anything else.
- e works only in the picture. While the teacher carries a thing, e does nothing, her sentences are hidden, and a save puts the thing back first.
- An exercise with no sentences can be saved, but not played.

### Practicing
- A student may leave objects unplaced, and `play` saves nothing.
- A sentence is marked · until the picture has a different thing for each one that it names, so "otro gato" waits for a second cat. A plural waits for two, even if there are more in the tray.
- The marks follow a thing that's carried, and there are none while it's where it can't go.

### Saving an exercise or a quiz
- Work is saved only when asked, and quitting asks first. After a save that fails, it counts as not saved until one succeeds. A teacher who was trying the exercise is taken back to the editor to see why.
- If someone else has changed the file since it was opened or saved, each save asks, in a question that stays until it's answered. If the file has changed once more by then, r replaces nothing, and it asks again. A save on the way out quits once r has succeeded. A file that has been deleted, or already holds just what's being saved, needs no question.
- That question is drawn once typing pauses, and the keys that came before it are dropped. r counts as soon as it's drawn, but does nothing in a window that's too small to show it. Ctrl-C there asks about quitting, as in any dialog.
- A quiz can replace its own sheet even if the picture there is damaged, but not if its sentences are in another order, or if the file is too large, a pipe or a device.
- A quiz's save puts a carried thing down where it's drawn. If it can't go there, the quiz says so beside the count, and a save writes nothing and takes the student back to the picture, where Esc works. A quiz counts as saved again once every thing is back in its saved place, even if one is still held there.

### Sheets and grades
- A name's letters and digits may be of any script, and its apostrophes straight or curly. An accent counts with its letter, and invisible characters are refused. Two names are the same if they differ only in case, in how an accent was typed, or in spaces at the end, so "Jose" isn't "José".
- `handout` stops at the first write that fails, and the sheets before it stay. Writing a sheet that would be too large to read fails, there and in a quiz.
- The order of a sheet's objects doesn't matter. Fields that a student adds are ignored, and a save drops them. `grade` and `play` also ignore the order of its sentences, and any that the exercise doesn't have.
- A folder counts as a sheet that can't be read, and is called a folder.
- `quiz` refuses a sheet that can't be read, has a bad name or a picture that couldn't be built, or has no sentences. It also refuses one with a sentence that's ambiguous, or names something that isn't among its objects.
- `grade` goes by the name inside a sheet, since files get renamed when they're handed in. A sheet is started if anything is placed in it. The report lists the numbers of each student's wrong and unplaced sentences. The files that are left out are named in the order given, and a student's other sheets each with the file that counted.
