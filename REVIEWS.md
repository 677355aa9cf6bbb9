# Reviews

## 2027-01-08, after extras (cfa7f62)
I found no wrong mark, score or Spanish, no panic, and no save that lost work without asking.

### Tried
All on the built program.
- Extras: a fourth, one added twice, one that makes a sentence ambiguous, e in the sentences, the word list and the trial, and files with bad extras. The screens and dialogs at 80 by 22, and in a smaller window.
- 40 random runs of `make`, typed slowly and all at once, and then `quiz`, `play` and `grade` on the 36 that picked a sentence. Both speeds saved the same work, and the teacher's picture always got full marks.
- Saving: two quizzes on one sheet, a change during the question, and a sheet that's deleted, cut short, behind a link, or replaced by an exercise, a folder or a pipe.
- Sheets with a byte-order mark, added or repeated fields, forged names, deep nesting, or 600,000 things. Names in several scripts.
- A full room with three extras and 3,584 sentences. 100 keys take under a second.

### Bugs
All three are minor. e.json is examples/two-cats.json.
1. **`quiz` doesn't refuse a pipe or a device.**
   - Input: `mkfifo p; tmp/main quiz p`, or `tmp/main quiz /dev/zero`.
   - Right: say that the sheet can't be read, and exit with 1, as `grade` and `play` do. NOTES.md: "A folder, a pipe or a device counts as a sheet that can't be read."
   - Seen: with the pipe it was still waiting after 20 s, with nothing on the screen. With /dev/zero it had taken 2 GB after 1.5 s, when I stopped it.
2. **A Turkish name in capitals counts as another student.**
   - Input: `tmp/main handout e.json class Işık IŞIK`, or `İpek ipek`.
   - Right: "that name is repeated", and no sheets. NOTES.md: letters "may be of any script", and "Two names are the same if they differ only in case".
   - Seen: both sheets are written, and `grade` lists IŞIK and Işık as two students.
3. **A field added inside a sentence's `place` loses the student their grade.**
   - Input: a sheet with the right answer, and `"note": 1` after `"at": […]` in its first sentence's `"place"`.
   - Right: "Ana: 5/5", as with a field added to the sheet, a sentence or a thing. NOTES.md: "Fields that a student adds are ignored."
   - Seen: the sheet is left out, with `"sentences[0].place.at": isn't valid`, and the exit is 1.

### For the owner to decide
These follow the notes, or aren't covered by them, but could hurt.
- **Closing the terminal in a quiz loses all that wasn't saved.** A student who never pressed s is "not started". NOTES.md says this only of the teacher. Should a quiz save as it goes?
- **`handout` keeps a sheet that no longer fits.** Change an extra and run it again, and it says "Kept" and exits with 0. You find out from `grade`, after the class has taken the quiz. Should it warn you?
- **A blank sheet can hide a finished one.** With Ana's blank Ana.json beside her finished Ana_done.json, `grade e.json class/*.json` says "Ana: not started". Only standard error names the copy that was left out. Running `handout` again with "ana" for "Ana" also makes a second, blank sheet.
- **Names that look alike count as different students:** O'Brien with a straight and a curly apostrophe, or "Ana Li" with one space and with two.
- **A letter can have any number of accents.** A sheet whose name is an A with 300,000 of them is graded, and the report prints them all.

### What's called proved
In a scratch copy I made five slips, and `stet prove` passed with all of them. README.md now names these gaps.

| Slip | Do the tests catch it? |
|-|-|
| The teacher's save writes an empty exercise | Yes |
| `handout` puts her picture on each sheet | Yes |
| A quiz starts with one object too many | Yes |
| `grade` leaves out a good sheet that isn't started | Yes |
| A quiz counts as saved after a thing is only moved, so q wouldn't ask | **No** |

The program as committed does ask in that last case.
