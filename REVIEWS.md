# Reviews

## 2027-01-07, at 4871452
I ran the built program on a terminal, and found two bugs. Neither is in the flags or the words.

### Bugs
1. **Holding Ctrl-C loses the unsaved changes to a large chart, with no message.**
   - Input: start `tmp/main a.lace`, where there's no such file. Type `1200k`, `d` 599 times and `ff`,
     which makes a chart the size of test/shawl.py's. Hold Ctrl-C: one press, half a second, and then
     a press every 33 ms. Three presses are enough, if the third is 33 ms after the second.
   - Right answer: the changes are in a.recovered-1.lace, or else are printed. NOTES.md says that
     Ctrl-C in a dialog "quits and keeps unsaved changes in a recovery file", and rule 7 that work
     isn't lost. The question about discarding them was never answered.
   - What it did: in 8 runs of 10 it died of SIGINT, with no recovery file, no chart printed and no
     message. Two of those left nothing at all. The others left a hidden `.saving~` file that nothing
     mentions, and one of these was cut short. A chart that's opened from a file loses its changes in
     the same way.
   - It depends on timing. With just two presses, all 10 runs kept the changes. So did holding the key
     on 300 rows of 600, but 200 rows of 300 were lost in 6 runs of 8 with presses 5 ms apart.
2. **An export can take the open chart's file, if the chart's name is a link to a file that isn't
   there yet.** This is minor, and nothing is lost without a question.
   - Input: `ln -s r.lace a.lace`, with no r.lace, and `tmp/main a.lace`. Type `k`, `e`, Ctrl-U,
     `r.lace` and Enter.
   - Right answer: "Not exported: r.lace is the chart itself.", as it says once the chart has been
     saved. NOTES.md says that an export never takes the open chart's name, even if that isn't saved
     yet.
   - What it did: "Exported r.lace." Then a.lace held the instructions, and `s` asked whether to
     replace the chart's own file.

### For the owner to decide
README.md or NOTES.md names each of these, and each could hurt a knitter.
- **Recovery tries only the working folder.** I opened a chart in another folder, changed it, removed
  the working folder and closed the terminal. The changes were lost, though the chart's own folder
  could be written. Should recovery try there too?
- **Quitting can drop the last copy of a chart.** If another program removes the file of an unchanged
  chart, `q` quits without a word. Should it ask?
- **Adding or deleting one flat row turns over every row above it, with no notice.** After `ko/k`,
  Enter, Enter, `k\ok`, Down and `D`, the lace row goes from "k1, ssk, yo, k1" to "p1, yo, ssp, p1".
  That's the charted fabric, but the lace is now worked on the wrong side. Should a notice say so?
- **A box that uses no loops is drawn, but isn't repeated or flagged.** `k(obk` shows `[○]`, and exports
  "k1, yo, k1" for a cast-on of 2. Should `b` say that this box does nothing?
- **A link out of the working folder is refused, even on the command line.** If charts/ is a link to a
  folder elsewhere, `tmp/main charts/r.lace` says only "access is denied". Should it open, or say why?

### What else I tried
- The ticket's cases, README.md's first chart, counts of 0, nested `(`, a paste and function keys.
- 150 random charts of 150 rows, with every stitch, gaps, boxes and all three ways of working. A
  separate reader knitted each exported row with 1, 2 and 5 repeats, and checked its flag, its count
  and its reference, of which there were 9,145. All agreed, and each chart was saved unchanged.
- Random keys on 60 of those, on terminals of 1 to 80 columns and 1 to 30 lines, and then undo.
  Nothing panicked, and each chart came back as it was. So did a chart after 20,200 edits.
- Files that are empty, cut short, doubled, replaced while open, hard linked, or reached through a
  link, and names that are very long or aren't UTF-8. No work was lost. An export fails with "Not
  saved" if the chart's own path can't be looked at, as after `tmp/main <(cat a.lace)`.
- Closing the terminal under bash and tmux, and SIGTERM followed by SIGHUP, SIGTERM or a closed
  terminal. The changes were always kept.
- 1,000 rows of 1,000, 100,000 rows of 10, and 3 rows of 100,000. An export took under 3 s. A key took
  about 50 ms or less, or 250 ms on the widest. Thousands of keys typed ahead changed nothing by mistake.
- I didn't try a folder or a file without write permission, since I ran as root.

## 2027-01-07, at 31c6aca
A second review, of what the first didn't try. I found one bug. The code is the same, so the two bugs
and five questions above are still open.

### Bug
1. **Alt-Backspace in the box for a file's name erases a stitch, and the rest of the name can then
   save the damaged chart over its file.** In a shell, that key erases a word.
   - Input: start `tmp/main a.lace`, where there's no such file, and type `k(o/3)k` and `s`. To save a
     copy, press `S`, Alt-Backspace (the bytes 1b 7f, sent together), and then `shawl.lace` and Enter.
   - Right answer: the key erases a word of the name, or does nothing. The chart and a.lace keep their
     8 stitches. She pressed neither Esc nor a key of the chart's, and NOTES.md's rule 7 says that she
     doesn't lose work without being asked.
   - What it did, in 3 runs of 3: the box closed, and the row's last knit was erased. The name's
     letters then ran as commands, so its `s` wrote the 7 stitches to a.lace. There was no shawl.lace,
     and the notice left on the screen was "Exported a.txt." After `q` and `y` to discard the changes,
     a.lace still had 7. Undo and another save do mend it, if she notices before she leaves.
   - The boxes for `O` and `e` do the same, and so do other Alt keys. With that chart just reopened,
     `O`, `x`, Alt-Backspace and `socks.lace` left only a yarn over and a knit in a.lace.

### For the owner to decide
- **On the chart, Alt with a letter acts as the letter, with no notice.** After `kk(o\kkbk`, Alt-B
  removes the box, and Alt-F turns every row over. Some terminals, such as a Mac's, send those two for
  Option-Left and Option-Right. Undo takes them back. Should they be ignored?
- **A private chart's recovery file isn't private.** A save keeps a.lace at mode 600, but
  a.recovered-1.lace was 644. Should it have the chart's mode?
- **Backspace does nothing on the chart if the terminal sends it as Ctrl-H.** Should that erase too?

### What else I tried
- 300 runs of 200 random editing keys, with counts, open repeats, boxes, both modes, undo and redo,
  beside a model of my own. Every saved chart agreed with it.
- The lit phrase, along 30 random boxed rows with gaps, on both sides. It was right wherever I checked
  it, which wasn't in the phrases that follow "k to last" or "p to last".
- Files and folders that can't be written or read, with root's power to ignore modes dropped. Each
  refusal gave its reason and left the file alone, and the changes were recovered or printed. So they
  were when a size limit cut a save short.
- Ctrl-Z, and then `fg`, `bg`, `kill`, `exit` or a closed terminal, under bash and dash. Two editors
  on one chart, saving in turn and then closed together. No changes were lost.
- Folders that are missing, or are renamed while the chart is open, a link that's pointed elsewhere,
  odd typed names, a named pipe, and saving a chart over its own export. No work was lost.
- 40 key sequences from xterm, rxvt and the Linux console, mouse reports and terminal replies, and a
  pasted `y` at the question about quitting. Only Alt keys, or Esc with a key hard behind it, went wrong.
- The dialogs on terminals from 80 by 24 down to 40 by 8. Each question could be read whole.
- Rows that are hard to fold, such as Fibonacci words and nested or 99-stitch motifs, in 300 rows of
  600 and of 1,200. A key took under 100 ms, and an export about 1 s at most.
