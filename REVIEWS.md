# Reviews

## 2027-01-08, after line numbers
I drove the built program on a terminal, and changed no code. I tried:
- Reloads of logs, test runs, settings and code, with ordinary markers, live ones and folds, and line numbers with folds, wrapping and undo.
- Random keys on odd Unicode, with reloads and restarts. Nothing panicked, every book reopened and every SVG parsed. I didn't look at an SVG as a picture.
- Links, odd file names, files cut short, a moved folder, an outside change, a hangup and SIGTERM. No saved book was damaged.
- Captures of 50,000 lines, a line of 30,000 JSON objects, and 500 callouts. No key took over 4 s.

### Bugs, worst first
To repeat one, start a figure from the old text with `n`, press the keys, put the new text in its file, and press `r` Enter.

**1. A marker leaves its own unchanged line for a new copy under another heading, with no flag.** Keys: `jjww` `b` `the database needs TLS` Enter, which boxes `on`.

    old               new
    [db]              [db]
    host = alpha      host = alpha
    tls = on          user = ann
                      tls = on
                      [cache]
                      host = beta
                      tls = on

- **Right:** the box stays on line 4, under `[db]`, or is flagged. SPEC.md flags a target that has become ambiguous, and rule 1 of NOTES.md keeps a marker on the text that was marked. NOTES.md's rule for copies allows this move, so the two rules disagree. README.md's "What can still fool it" has no case where the marked line is still in its place.
- **Seen:** the box is on line 7, under `[cache]`. The message is "1 callout followed the text.", and `e` exports it so.
- **Also in code.** A box on the `return data` that ends `def load` goes to the one that ends a new `def fetch` below it, when `load` gains a line just above its `return`. A bracket on a function's last two lines does the same.
- **Also when live.** With `port = 5432` in place of the old `tls = on`, and `port = 5433` and `port = 6379` in place of the new ones, `the database is on {value}` reads `the database is on 6379`. `C` does list that change.
- **Also when its own copy is gone.** With ` / ` between lines, `test parse / FAILED / test print / FAILED / done` becomes `test parse / FAILED / test print / ok / test save / FAILED / done`. A box on the second `FAILED` goes to the one under `test save`. README.md admits this only for a line that appears once.

**2. A fold moves onto a line that was left showing, and hides it.** Keys: `jVjf`, which folds tests a and b.

    old                   new
    $ run                 $ run
    test a ok 1ms         test a ok 4ms
    test b ok 2ms         test c FAILED 5ms
    test c FAILED 3ms     test d ok 6ms
    end                   end

- **Right:** `test c FAILED` stays in view. NOTES.md says that a fold follows its lines and takes in new ones. This line isn't new, and was never folded. A box on its `FAILED` does follow it.
- **Seen:** the figure is `$ run`, `⋯ 2 lines ⋯`, `test d ok 6ms` and `end`, with no warning. The failure is gone from it. In a log with a time on each line, a shown `WARNING disk almost full` was hidden the same way, and exported so.

**3. Folds are lost when their lines' numbers change and the capture gains a line.** Use the old text and the keys of bug 2, and this new text:

    $ run
    test a ok 4ms
    test b ok 5ms
    test c FAILED 6ms
    test d ok 7ms
    end

- **Right:** tests a and b stay folded, as they do without the `test d` line. They're in the same place, only their times differ, and a fold follows its lines.
- **Seen:** nothing is folded, the book is saved with no folds, and there's no warning. The same happened to a log with a time on each line, and to a run of `Compiling NAME VERSION` lines.

### For the owner to decide
I saw each of these. The first five are gaps that README.md or NOTES.md names.
- **An ordinary marker can land on the wrong text with no flag,** as "What can still fool it" says. A box went from `test case1 ... FAILED` to `test case2 ... FAILED`, from `run.sh` to `run-all.sh`, from `eth0 UP` to `eth1 UP`, and from `ok parse` to `not ok parse`. Should a marker whose line has changed be listed, as `C` lists live ones?
- **So can a live one,** as "What can fool a live marker" says. `C` listed each slip that I tried but one: when two `port =` lines trade values, the marker changes section and nothing is listed.
- **A fold hides new lines without a word.** It took in a new `c FAILED` in its middle. At its edge, a fold on `1 compiled` and `2 compiled` took in `3 errors found`, so any two numbers count as "the same word". Should a reload count the lines that it newly hides?
- **One reload of an empty file flags every marker and drops every fold.** Reloading the whole file again brings back neither. Only undo does, and only until she quits.
- **A new figure takes over a deleted one's files.** After the figure from `c1/out.txt` is deleted, one from `c2/out.txt` overwrites its export with no warning, so a link left in the manuscript shows the wrong figure.
- **An export doesn't look for an outside change.** If callouts.json and exported/ are pulled while the book is open, and she only presses `e`, her older figures overwrite the pulled exports with no warning.
- **A callouts.json that's a link opens, but can never be saved,** even if it leads to a file inside the folder. The program says that the save failed, and prints the book when she quits.
- **Markers can be unclear on long lines.** A box on text that's wider than a row goes around whole rows, with the words that follow it. Of three nested brackets over a full-width line, the outer two are drawn as one.

## 2027-01-08, a second look
I drove the built program on a terminal, looked where the review above didn't, and changed no code. I tried:
- Reloads where a line gains words around its marker.
- The text and the SVG coordinates of 4,500 generated figures of real code, with up to four callouts each. I had nothing to render an SVG with, so what I say of one comes from its coordinates.
- A real `script` recording of bash, text in other scripts, and a link or a file in the place of exported/.
- Pasting, resizing down to 1×1, Ctrl-Z, and 14 runs of random edits, each undone, redone, reopened and exported again. Nothing was lost or different.
- Reloads of 50,000 changed lines with markers and folds together. Each took about a second or less.

### Bugs, worst first
Start a figure from the text with `n`, at the usual width, and press the keys.

**1. A marked number moves to another number with the same digits, with no flag.** Keys: `j` `b` `the tests that pass` Enter, which boxes the `2`. Then put the new text in the file, and press `r` Enter.

    old                   new
    $ pytest -q           $ pytest -q
    2 passed in 0.12s     2 failed, 5 passed in 0.31s

- **Right:** the marker is flagged, as it is when the new line is `5 passed in 0.31s`. Its own number has changed. NOTES.md says that in a line that has changed in more than its numbers, "a marked number or sign is known by the words on each side of it", and this `2` is beside `failed`. It breaks rule 1 too.
- **Seen:** the box is on the `2` of `2 failed`. The message is "1 callout followed the text.", and `e` exports it so.
- **Also when live.** `{value} tests pass` is exported as `2 tests pass`, and `C` lists nothing.
- **Also in the middle of a line.** A box on the `2` of `1 file changed, 2 deletions(-)` goes to the `2` of `1 file changed, 2 insertions(+), 9 deletions(-)`. One on the `3` of `connect(host, retries=3)` goes to the `3` of `connect(host, retries=5, timeout=3)`.

**2. An arrow's line runs into another callout's note.** The capture is the first row below, without its arrow. Keys: `a` `the level of the message` Enter, `$` `a` `only three are made` Enter, and `e`.

    ERROR connection to the database was refused after 3 attempts ◀┐
      ▲──────────────────────────────────────────────────(1) the level of
                                                             the message
                                 (2) only three are made───────────┘

- **Right:** a reader can follow the arrow on `attempts` to note 2. A marker has no number of its own, so its line is all that ties it to its caption, and SPEC.md has notes shifted when they collide.
- **Seen:** the export above, where both arrows lead to note 1. In the SVG, the second line runs down x=589 from y=21 to 87, and note 1 is painted over it from y=33 to 75.
- **Also after a reload.** With `b` for the first `a`, the figure is clear on `ERROR the connection was refused after 3 attempts`. Once that line gains `to the db`, it's drawn this way, and the message is "2 callouts followed the text."

**3. In the SVG, a box's line strikes through the last character of the captured line.** The capture is `while chunks:`. Keys: `w` `b` `one` Enter, and `e`.

- **Right:** the line goes around the `:`, as it does when two characters follow the box. SPEC.md keeps notes off the captured text, and README.md says that the SVG tests check "that no note or line covers text".
- **Seen:** the line runs from x=128 to 166 at y=33. The `:` is at x=126 to 135 on a baseline of 38, so it's struck through at half its height. The same happens to the `;` of `tax;`, the `)` of `print(name)` and the `%` of `85%`, each at the end of its line. The screen and the text export keep the character whole, so she doesn't see this while she works.

### For the owner to decide
I saw each of these. The first three are gaps that README.md or NOTES.md names.
- **A long command in a recorded session is garbled, with no warning.** In `script` on 80 columns, I typed `echo docker run --rm --name web -p 8080:80 -v ./site:/usr/share/nginx/html:ro nginx:1.27-alpine` after the prompt `$ `. Bash sends a space and a CR where it wraps. The figure has `nginx:1.27-alpine --rm --name web -p 8080:80 -v ./site:/usr/share/nginx/html:ro`, which the terminal never showed. That follows from NOTES.md's screen of 1000 columns, but any typed command that wraps can meet it. Should the rule change?
- **So is output that moves between lines.** `Creating web ... \r\n\e[1A\e[2K\rCreating web ... done\r\e[1B$ ls` gives `Creating web ...` and `$ lsting web ... done`. Should loading warn of the moves that it ignores?
- **A marked word can slip as the number of bug 1 does.** A box on the `true` of `run(debug=true)` goes to the `true` of `run(debug=false, verbose=true)`, with no flag. README.md warns of a row that has "all of the old one's words and more".
- **If exported/ is a link to a folder outside the book,** such as the manuscript's images, no capture can be loaded or reloaded, and nothing can be exported. Each says that access to exported/ is denied.
- **In the SVG, words that read from right to left are in reverse order.** The note `שלום עולם טוב` has its first word at the left, and so does its caption.
- **A held-back figure's old export keeps its old number.** After I moved a flagged figure down and pressed `e`, two exports said "Figure 1." The message does say that figure 2 wasn't updated.
- **In a book that's wider than the terminal, a long caption's end can be out of reach.** The view scrolls sideways only with the cursor, so with short lines at a width of 120, an 80-column screen never shows it.
