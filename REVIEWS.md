# Reviews

## 2027-01-08, after extras (cfa7f62)
I found no wrong mark, score or Spanish, no panic, and no save that lost work without asking.

### Tried
All on the built program.
- Extras: a fourth, one added twice, one that makes a sentence ambiguous, e in the sentences, the word list and the trial, and files with bad extras. The screens and dialogs at 80 by 22, and in a smaller window.
- 40 random runs of `make`, typed slowly and all at once, and then `quiz`, `play` and `grade` on the 36 that picked a sentence. Both speeds saved the same work, and the teacher's picture always got full marks.
- Saving: two quizzes on one sheet, a change during the question, and a sheet that's deleted, cut short, behind a link, or replaced by an exercise, a folder or a pipe.
- Sheets with a byte-order mark, added or repeated fields, forged names, deep nesting, or 600,000 things. Names in several scripts.
- A full room with three extras and 3,584 sentences. 100 keys take under a second.

### Bugs
All three are minor. e.json is examples/two-cats.json.
1. **`quiz` doesn't refuse a pipe or a device.**
   - Input: `mkfifo p; tmp/main quiz p`, or `tmp/main quiz /dev/zero`.
   - Right: say that the sheet can't be read, and exit with 1, as `grade` and `play` do. NOTES.md: "A folder, a pipe or a device counts as a sheet that can't be read."
   - Seen: with the pipe it was still waiting after 20 s, with nothing on the screen. With /dev/zero it had taken 2 GB after 1.5 s, when I stopped it.
2. **A Turkish name in capitals counts as another student.**
   - Input: `tmp/main handout e.json class Işık IŞIK`, or `İpek ipek`.
   - Right: "that name is repeated", and no sheets. NOTES.md: letters "may be of any script", and "Two names are the same if they differ only in case".
   - Seen: both sheets are written, and `grade` lists IŞIK and Işık as two students.
3. **A field added inside a sentence's `place` loses the student their grade.**
   - Input: a sheet with the right answer, and `"note": 1` after `"at": […]` in its first sentence's `"place"`.
   - Right: "Ana: 5/5", as with a field added to the sheet, a sentence or a thing. NOTES.md: "Fields that a student adds are ignored."
   - Seen: the sheet is left out, with `"sentences[0].place.at": isn't valid`, and the exit is 1.

### For the owner to decide
These follow the notes, or aren't covered by them, but could hurt.
- **Closing the terminal in a quiz loses all that wasn't saved.** A student who never pressed s is "not started". NOTES.md says this only of the teacher. Should a quiz save as it goes?
- **`handout` keeps a sheet that no longer fits.** Change an extra and run it again, and it says "Kept" and exits with 0. You find out from `grade`, after the class has taken the quiz. Should it warn you?
- **A blank sheet can hide a finished one.** With Ana's blank Ana.json beside her finished Ana_done.json, `grade e.json class/*.json` says "Ana: not started". Only standard error names the copy that was left out. Running `handout` again with "ana" for "Ana" also makes a second, blank sheet.
- **Names that look alike count as different students:** O'Brien with a straight and a curly apostrophe, or "Ana Li" with one space and with two.
- **A letter can have any number of accents.** A sheet whose name is an A with 300,000 of them is graded, and the report prints them all.

### What's called proved
In a scratch copy I made five slips, and `stet prove` passed with all of them. README.md now names these gaps.

| Slip | Do the tests catch it? |
|-|-|
| The teacher's save writes an empty exercise | Yes |
| `handout` puts her picture on each sheet | Yes |
| A quiz starts with one object too many | Yes |
| `grade` leaves out a good sheet that isn't started | Yes |
| A quiz counts as saved after a thing is only moved, so q wouldn't ask | **No** |

The program as committed does ask in that last case.

## 2027-01-08, a second look at the same code (a0b0303)
I found two more bugs, and no wrong mark or Spanish. The first question for the owner is likelier to hurt a student than either bug. The three bugs above are still open.

### Tried
All on the built program.
- The 2,733 sentences offered for 60 random rooms with look-alikes and extras, read off the screen. A separate model, which goes by the Spanish words, marked them on 1,800 random sheets. Every line of every report from `grade` matched it.
- About 65,000 random keys in `make`, `play` and `quiz`, with the window resized down to 1 by 1, and then SIGTERM, SIGINT or SIGHUP. Nothing panicked, the terminal was put back, and every file could still be read.
- Ctrl-Z, pasted text, Ctrl-C over the trial's dialogs, empty lists, quitting while carrying a thing, and long sentences and names at 80 by 22.
- Saving to a missing or moved folder, past a limit on file size, and over a private file. Six `handout`s at once, with 300 names.
- Sheets that are empty, huge, in UTF-16, with CRLF, or a loop of links, and file names with escape codes or Latin-1.
- Not tried: files that belong to different users, since I could run as only one.

### Bugs
e.json is examples/two-cats.json, and class/ is from `tmp/main handout e.json class Ana Luis`.
1. **One huge sheet stops the whole class's report.**
   - Input: `truncate -s 100G class/Luis.json`, which a student can do to their own file, and which takes no more disk. Then `tmp/main grade e.json class/*.json`.
   - Right: name Luis's file on standard error, report Ana, and exit with 1. README.md: `grade` leaves out a sheet that can't be read, "says why on standard error, grades the rest, and exits with 1".
   - Seen: just "stopped: Memory", and exit 102. Nobody is graded, and no file is named. `quiz` and `play` stop the same way. A 1 GB sheet is left out properly, but takes 1 GB of memory.
2. **A small window says "Saved" over work that isn't.** This is minor.
   - Input: in `tmp/main make e.json`, press n, e and s. Shrink the window to 60 by 20, and press u.
   - Right: either u does nothing, or "Saved e.json." goes away, as it does at any key in a full-size window.
   - Seen: u takes out the extra, unseen, while the file still has it. The screen still says "Saved e.json.". Back at 80 by 22, it has both that and "5 picked, not saved". q does ask.

### For the owner to decide
- **"Save and quit" while carrying a thing hands in a different picture from the one on the screen.** In `quiz class/Ana.json`, build the example's picture, but with the lamp in column 3. Press Enter on the lamp, and Right four times. The right answer is now drawn, with "6 of 6 placed" and "Moving: una lámpara roja". Press q and s. The lamp is saved in column 3, the program ends without showing that, and the grade is "Ana: 3/5, wrong 4 5". With Enter before q it's 5/5. If she saved before picking the lamp up, q doesn't even ask. NOTES.md says that a save puts a carried thing back, though only of the teacher. But `play` says "¡Muy bien!" while the lamp is still held, so a student has reason to think that it counts. Should a quiz put it down, or ask?
- **After a trial, Space places a thing where it had been picking sentences.** Coming back from t, or from a window that was too small, always lands in the picture. In `make e.json`, Right, Right, Tab, t, q and Space adds a second table and unpicks three sentences. There's a notice, and u undoes it. Should you come back to where you were?
- **One fact can be picked twice, and then counts twice.** After a, picked sentences are listed in their new wording as unpicked. In `make e.json`, Tab, a, Space and s gives a quiz with both "El pato está encima del sillón" and "El pato amarillo está encima del sillón verde". Should it warn you?
- **A mistyped folder is found out only at the first save.** `make nodir/x.json` lets you build the whole exercise, and then says "Not saved". There's no way to save under another name, so you have to make that folder from outside the program. Should it refuse at the start?
