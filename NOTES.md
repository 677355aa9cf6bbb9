# Notes

## Open questions
- **Is *entre* with its sides swapped the same fact?** If I pick "La mesa está entre el sillón y la lámpara" and those two later change sides, the list offers "…entre la lámpara y el sillón". That differs in more than color words, so it has [ ], and both can be picked.

## Rules that must always hold
1. My picture is accepted if it makes all the sentences true, even if it isn't the teacher's, and never if one is false. *Al lado de* goes by the heights that are really drawn.
2. A sentence never says "the cat" when two cats fit the description, even if one is an extra.
3. The Spanish is right: articles, adjectives and verbs agree with their nouns, and "de el" is always "del".
4. Every sentence that I'm offered is true of my picture, so every exercise that I save can be solved.
5. The picture makes sense: nothing floats, and no two things are in one place.
6. My saved exercise is never damaged, or changed by a student. A sentence that's true of a picture stays true of it in later versions, so my exercise still opens and can be solved.
7. Someone else's work is replaced only by r, pressed after the question about that very version was shown.
8. A quiz gives nothing away. A sheet depends only on the name, my objects and my sentences, never on where or in what order I placed things. Nothing on its screen depends on whether a sentence is true.
9. A score is exactly how many of my sentences are true of the student's saved picture, whatever else is written in their file. Nobody is graded on a sentence that isn't on their sheet.
10. Neither `handout` nor `quiz` ever changes an exercise, or leaves a half-written sheet.
11. Nothing in a student's tray, word list or sheet sets an extra apart from the other objects.
12. No student needs an extra: my own picture, with every extra left in the tray, gets full marks.
13. A quiz counts as saved only if the sheet that it last opened or saved holds the very picture that's drawn, with every thing in its place.
14. No blank or unreadable file costs a student their grade, and no later sheet changes the grade of one that's started.
15. Picking never gives an exercise a second wording of a fact, and never changes another fact's pick.

## Other rules
- The word list is built in.
- The student builds the picture, from just the objects in the teacher's and her extras.
- An extra may look just like a thing in her picture. e does nothing while she's in the sentences, or while she carries a thing, when "To place" isn't shown.
- An exercise is damaged if it has more than three extras, the same one twice, or one that makes a sentence ambiguous.
- The room is 8 columns wide, and a pile is at most 3 things high, not counting what's under it. Furniture stays on the floor. Only furniture, boxes and books can have things on them.
- Furniture with legs can be put over a small thing on the floor, but not over a pile. When it's moved or removed, what was under it stays on the floor.
- Left and right are the viewer's. They hold at any distance and height, if the two things share no column. *Entre* needs one on each side, in either order.
- *Encima de* holds for a whole pile, so a cat on a box on a table is on the table. Nothing is *encima de* a thing that's under furniture.
- *Debajo de* is anything lower in the same column.
- *Al lado de* needs neighboring columns, and either the same level in a pile or drawings that share some height, even one pixel. Furniture counts from the floor up to the surface that things rest on, without its back, arms or headboard. What's under furniture counts as on the floor.
- A color is named only if it tells two things apart, unless the teacher asks for every color. Identical things are "un gato" (with *hay*), "otro gato", "dos gatos" or "los gatos". Extras count here, so her only cat is "el gato negro" if there's a spare gray one, and "un gato" if there's a spare black one.
- "Los gatos" means all the cats in the picture, and needs at least two. For a student that's their own picture, even with a third cat in the tray. So an extra cat is one of them only once it's placed. "Entre los gatos" needs one of them on each side.
- A plural that could be read in two ways isn't offered, such as "Los gatos están encima de las sillas" or "al lado de la mesa".
- A change to the picture or the extras unpicks the sentences that it makes false or ambiguous, and says so. It never rewords one, so that students get only words that the teacher picked. If it makes two picks one fact, both stay.
- A sentence is marked · until the picture has a different thing for each one that it names, so "otro gato" waits for a second cat. A plural waits for two, even if there are more in the tray.
- While a student carries a thing in `play`, the marks follow it, and there are none where it can't go. While the teacher carries one, her sentences are hidden, and a save puts it back first.
- With only 16 colors, the backs of sofas and armchairs, and the covers of beds, are light gray, so that what's on them can be seen. The floor is gray too.
- Where two things of one color touch, the edge between them is drawn in another shade of that color, on the lower thing, or else on the left one. With only 16 colors it's light gray, unless they're red, green or blue. With no colors there's no edge.
- A student may leave objects unplaced. In `play`, their attempt isn't saved.
- An exercise with no sentences can be saved, but not played. Its file holds the teacher's picture, unhidden.
- The teacher's work and a quiz are saved only when asked. Quitting asks first, but closing the terminal loses the rest, and writes no recovery file.
- `make` doesn't create its folder, which has to exist by the time she saves.
- If someone else has changed the file since she opened or saved it, each save asks, in a question that stays until it's answered. r replaces the file, and Esc goes back with her work not saved. If the file has changed once more by then, r replaces nothing, and she's asked again. When she's saving on the way out, she quits once r has succeeded.
- That question is drawn once her typing pauses, and the keys that came before it are dropped. r counts as soon as it's drawn, but does nothing in a window that's too small to show it. Ctrl-C there asks about quitting, as in any dialog.
- A file that has been deleted, or already holds just what she's saving, is saved without a question.
- After any save that fails, her work counts as not saved until one succeeds. If she was trying the exercise, she's taken back to the editor to see why.
- A name's letters and digits may be of any script, and its apostrophes straight or curly. An accent counts with its letter, however it was typed. Invisible characters are refused.
- Two names are the same if they differ only in case, in how an accent was typed, or in spaces at the end. "Jose" and "José" are different, as are Işık and IŞIK, and names that only look alike, such as O'Brien and O’Brien.
- `handout` stops at the first write that fails, and the sheets before it stay. If a file that it keeps is a link, it checks what that leads to, as `grade` would.
- The order of a sheet's objects doesn't matter. Fields that a student adds are ignored, and a save drops them, but one inside a sentence may make the sheet unreadable. `grade` and `play` also ignore the order of its sentences, and any that the exercise doesn't have.
- `grade` goes by the name inside a sheet, since files get renamed when they're handed in. A sheet is started if anything is placed in it. The files that are left out are named in the order given.
- A folder counts as a sheet that can't be read, and is called a folder.
- Neither `handout` nor a quiz's save writes a sheet that would be too large to read. That counts as a write that fails.
- A quiz keeps the teacher's wording of *entre*, with its sides in her order.
- To `quiz`, a sheet is damaged if it can't be read, has a bad name or a picture that couldn't be built, or has no sentences. So is one with a sentence that names something that isn't among its objects, or is ambiguous.
- A quiz can replace its own sheet after asking, even if the picture there is damaged, but not if its sentences are in another order.
- While a thing is held where it can't go, a quiz says so beside the count. A save that's refused for that takes the student from the sentences back to the picture, where Esc works.
- A quiz counts as saved again once every thing is back in its saved place, even if one is still held there.
