# Notes

## Open questions
- **Can a teacher add words?** The spec says "a word list". It's built in, since each word needs a drawing as well as a gender and a plural.
- **Does the program build the picture from the sentences, or does the student?** The student does, as the spec's second paragraph says.
- **Do students get the whole word list?** They get just the objects in the teacher's picture. With a second cat, "el gato" would stop naming one.

## Rules that must always hold
1. My picture is accepted if it makes all the sentences true, even if it isn't the teacher's, and never if one is false.
2. A sentence never says "the cat" when two cats fit the description.
3. The Spanish is right: articles, adjectives and verbs agree with their nouns, and "de el" is always "del".
4. Every sentence that I'm offered is true of my picture, so every exercise that I save can be solved.
5. The picture makes sense: nothing floats, and no two things are in one place.
6. My saved exercise is never damaged, or changed by a student.
