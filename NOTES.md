# Notes

## Open questions about the spec
- **Has a target vanished when its own text changes,** as when a boxed `1.4.0` becomes `1.5.0`? We say yes, since the note may no longer be true. It's flagged, with the new text offered as its place.
- **Is a caption the same as a note?** Each callout has a short note in the figure, and may have a longer caption below it. Without one, the caption repeats the note.
- **What is the book's width measured in, and what is exported?** Columns of text. Each figure is written as SVG and as plain text.

## Rules that must always hold
1. A marker only ever moves by itself onto the text that I marked. If that has vanished or become ambiguous, it's flagged for me to place.
2. Loading a newer capture never loses a note.
3. A note never covers the captured text, or another note.
4. A fold never hides a target.
5. Callout numbers run from 1 without gaps, in reading order, and match their captions.
6. An exported figure is never wider than the book, and never lacks one of its callouts.
7. My saved book is never damaged, or replaced because it couldn't be read.
