# Notes

## Open questions about the spec
None.

## Rules that must always hold
1. A marker only ever moves by itself onto the text that I marked or, if it's live, to the same position in lines that match its own. It never goes where README.md's rules for following forbid. If its text has vanished or become ambiguous, or a rule stops it, it's flagged for me to place.
2. Loading a newer capture never loses a note.
3. A live callout whose text differs from what I last confirmed is always listed.
4. A fold never hides a target. Any other line that matches just one line in each capture stays folded or stays shown.
5. A note never covers the captured text or another note, and no line to a note strikes through that text.
6. A line joins each marker to its own note and no other, and no note lies across a line, unless the export warns me of crowding.
7. Callout numbers run from 1 without gaps, in reading order, and match their captions.
8. With line numbers on, each line that's shown has its own number, once, and nothing else is in the gutter.
9. An exported figure is never wider than the book, and never lacks one of its callouts.
10. My saved book is never damaged, or replaced because it couldn't be read. If callouts.json changed before a save began, neither that change nor my own work is lost.

## Other rules
### Captures
- A capture is a UTF-8 file inside the book's folder, and not in exported/. A link is followed if it stays inside. The book keeps its own copy of the text.
- Colors and other escape sequences are dropped, tabs stop every 8 columns, and a line that was written over shows as it ended. The cursor's moves and erasures within a line are followed, as on a screen of 1000 columns, and its moves between lines are ignored.

### Following
- A target is a part of one line, or whole lines. Blank space can't be marked.
- An ordinary marker whose own text changes, as when a boxed `1.4.0` becomes `1.5.0`, is flagged, with the new text offered as its place.
- In a line that has changed in more than its numbers, a marked number or sign is known by the words on each side of it.
- An unchanged line is followed anywhere. An edited one has to stay among its old neighbors, and keep half of its wording unless the marked words are nowhere else.
- An unchanged block is followed anywhere if any of its lines appears just once in each capture.
- Of several copies of a line, one is chosen only if it fits better than each of the others above or below, and no worse on the other side. So in a run of lines that are all alike, a marker keeps its position if the run keeps its length.
- In the rule for blocks, a copy's text is compared apart from spacing, and a blank line has no indentation. An *end* is a line with the text of the block's old last line. Of several that pass, the furthest that takes in no lines from elsewhere is suggested first. If the last line was itself edited or rewritten, the place that ends there stays first, so long as it passes. A blank line doesn't count as a rewriting.
- In the rule for parts of a line, a word is a run of letters, digits and underscores, or one wide letter, so `run.sh` is two. Words are counted, so `ann ann` to `ann bob` loses one and gains one. Their order doesn't matter, and their capitals do, except in the names of months and weekdays.
- In the rule for joints, letters and digits are those of any script, and a space at a marker's end isn't part of its text. A marker that another rule flags keeps that rule's reason and suggestions.
- In the rule for new copies, a copy lies wholly between the anchors, and copies of a block may overlap. For a marker on part of a line, each suggestion is the words in the same position, or the whole of a value that's different there.
- In the rule for the words beside a marker, capitals matter, and a word that's partly marked is on neither side. If the rule for new copies applies too, that gives the reason and the suggestions.

### Live markers
- For a live marker, a month's or weekday's name is English, whole or in three letters, in any capitals. A block's neighbors are the lines above its first and below its last.
- A note spells out a value if one of its words is exactly that value, capitals included. So `4-way` and `4.` spell out `4`, and `may` doesn't spell out `May`. Such a flag has the new place as its only suggestion.
- While a live flag is being placed, its `{value}` shows the text that's lit, or else its old text. `~`, `n` and `c` work on a callout that's being moved as they do on a flag.
- A live callout's text is as confirmed if it has the same words and signs, so `a=1` to `a = 1` isn't listed. Editing or shifting its note, or changing its shape, confirms nothing.
- `C` stays open when its list is empty. It shows the caption of a callout with no note, and at most 200 columns of each text, from near where they first differ. An `r` or `e` that fails says only why, with no count.

### Flags
- A flagged marker, live or not, has no number. It stays flagged through later captures, until it's placed or deleted. After a later capture, it's only offered places that have exactly its old text. It keeps its first 100 suggestions, and can be placed anywhere with the cursor.
- A flag that would say that its text "has vanished" says "is no longer where it was" if any suggestion has that very text, apart from spacing.

### Folds
- A lone blank line matches a lone blank line, but decides nothing about its neighbors.
- If a fold moves past other lines, a repeated one stays folded by keeping its place beside a unique one.
- At its edges, a fold takes in only the new lines that start with the same word as its own, or if they have no words, the same sign. Any two numbers count as the same word.
- Folds are shown open while a marker is being placed.

### Layout
- A note goes above, beside or below its target, and is shifted if something is in the way. With no room at the side, it goes below. Notes at the side make way for its line. If there's still no clear way, one that was to go below goes above, or the other way around, and then it's wrapped as narrowly as 12 columns.
- A line to a note may cross another line, but doesn't run along one, touch its end, or pass through the column next to another note.
- In text, a marker may touch its note's number with no line between them. An arrowhead, or the end of a bracket beside lines, never touches the note's words instead.
- Each callout has a short note in the figure, and may have a longer caption below it. Without one, the caption repeats the note.
- A callout with no note and no caption is captioned with its target's first line that isn't blank.
- The book is 32 to 1000 columns of text wide, and starts at 72. Six are kept for markers, and a longer line wraps with a ↪.
- A wrapped line's later rows have no line number. On a narrow screen, the gutter scrolls sideways with its figure.
- `#` also works while text is selected or a marker is being placed, and leaves that as it is. The folded lines that are shown for placing have their numbers too.

### The book and its files
- A figure's files are named after its first capture, whatever its later title or number. A new figure may take over a deleted one's files, with no warning.
- Among the files that belong to no figure, a link counts and a folder doesn't.
- Undo covers every change since the program started, reloads included.
- A book with a marker outside its capture is refused.
- Only one copy of the program can have a book open.
- A save fails if callouts.json can't be read to compare it. A save that fails is shown and tried again. If it still fails at the end, the book is printed and the exit code is 1.
- A folder or a pipe in the place of callouts.json counts as an outside change.
- Once a run has written its conflict file, it saves over that without looking. After a conflict, Ctrl-C exits with 1 too.
