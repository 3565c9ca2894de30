# Reviews

## 2027-01-08, after line numbers
I drove the built program on a terminal, and changed no code. I tried:
- Reloads of logs, test runs, settings and code, with ordinary markers, live ones and folds, and line numbers with folds, wrapping and undo.
- Random keys on odd Unicode, with reloads and restarts. Nothing panicked, every book reopened and every SVG parsed. I didn't look at an SVG as a picture.
- Links, odd file names, files cut short, a moved folder, an outside change, a hangup and SIGTERM. No saved book was damaged.
- Captures of 50,000 lines, a line of 30,000 JSON objects, and 500 callouts. No key took over 4 s.

### Bugs, worst first
To repeat one, start a figure from the old text with `n`, press the keys, put the new text in its file, and press `r` Enter.

**1. A marker leaves its own unchanged line for a new copy under another heading, with no flag.** Keys: `jjww` `b` `the database needs TLS` Enter, which boxes `on`.

    old               new
    [db]              [db]
    host = alpha      host = alpha
    tls = on          user = ann
                      tls = on
                      [cache]
                      host = beta
                      tls = on

- **Right:** the box stays on line 4, under `[db]`, or is flagged. SPEC.md flags a target that has become ambiguous, and rule 1 of NOTES.md keeps a marker on the text that was marked. NOTES.md's rule for copies allows this move, so the two rules disagree. README.md's "What can still fool it" has no case where the marked line is still in its place.
- **Seen:** the box is on line 7, under `[cache]`. The message is "1 callout followed the text.", and `e` exports it so.
- **Also in code.** A box on the `return data` that ends `def load` goes to the one that ends a new `def fetch` below it, when `load` gains a line just above its `return`. A bracket on a function's last two lines does the same.
- **Also when live.** With `port = 5432` in place of the old `tls = on`, and `port = 5433` and `port = 6379` in place of the new ones, `the database is on {value}` reads `the database is on 6379`. `C` does list that change.
- **Also when its own copy is gone.** With ` / ` between lines, `test parse / FAILED / test print / FAILED / done` becomes `test parse / FAILED / test print / ok / test save / FAILED / done`. A box on the second `FAILED` goes to the one under `test save`. README.md admits this only for a line that appears once.

**2. A fold moves onto a line that was left showing, and hides it.** Keys: `jVjf`, which folds tests a and b.

    old                   new
    $ run                 $ run
    test a ok 1ms         test a ok 4ms
    test b ok 2ms         test c FAILED 5ms
    test c FAILED 3ms     test d ok 6ms
    end                   end

- **Right:** `test c FAILED` stays in view. NOTES.md says that a fold follows its lines and takes in new ones. This line isn't new, and was never folded. A box on its `FAILED` does follow it.
- **Seen:** the figure is `$ run`, `⋯ 2 lines ⋯`, `test d ok 6ms` and `end`, with no warning. The failure is gone from it. In a log with a time on each line, a shown `WARNING disk almost full` was hidden the same way, and exported so.

**3. Folds are lost when their lines' numbers change and the capture gains a line.** Use the old text and the keys of bug 2, and this new text:

    $ run
    test a ok 4ms
    test b ok 5ms
    test c FAILED 6ms
    test d ok 7ms
    end

- **Right:** tests a and b stay folded, as they do without the `test d` line. They're in the same place, only their times differ, and a fold follows its lines.
- **Seen:** nothing is folded, the book is saved with no folds, and there's no warning. The same happened to a log with a time on each line, and to a run of `Compiling NAME VERSION` lines.

### For the owner to decide
I saw each of these. The first five are gaps that README.md or NOTES.md names.
- **An ordinary marker can land on the wrong text with no flag,** as "What can still fool it" says. A box went from `test case1 ... FAILED` to `test case2 ... FAILED`, from `run.sh` to `run-all.sh`, from `eth0 UP` to `eth1 UP`, and from `ok parse` to `not ok parse`. Should a marker whose line has changed be listed, as `C` lists live ones?
- **So can a live one,** as "What can fool a live marker" says. `C` listed each slip that I tried but one: when two `port =` lines trade values, the marker changes section and nothing is listed.
- **A fold hides new lines without a word.** It took in a new `c FAILED` in its middle. At its edge, a fold on `1 compiled` and `2 compiled` took in `3 errors found`, so any two numbers count as "the same word". Should a reload count the lines that it newly hides?
- **One reload of an empty file flags every marker and drops every fold.** Reloading the whole file again brings back neither. Only undo does, and only until she quits.
- **A new figure takes over a deleted one's files.** After the figure from `c1/out.txt` is deleted, one from `c2/out.txt` overwrites its export with no warning, so a link left in the manuscript shows the wrong figure.
- **An export doesn't look for an outside change.** If callouts.json and exported/ are pulled while the book is open, and she only presses `e`, her older figures overwrite the pulled exports with no warning.
- **A callouts.json that's a link opens, but can never be saved,** even if it leads to a file inside the folder. The program says that the save failed, and prints the book when she quits.
- **Markers can be unclear on long lines.** A box on text that's wider than a row goes around whole rows, with the words that follow it. Of three nested brackets over a full-width line, the outer two are drawn as one.
