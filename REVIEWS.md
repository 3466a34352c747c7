# Reviews

## 2027-01-08, of commit 2d24457

I found two bugs, both in reading a screenplay, and none in the rules that are proved. In the inputs
below, ` / ` parts two rows, and ` // ` stands for a blank row.

### What I tried

All of it was on the built page in Chromium, apart from some scripts that I gave only to the reader.

- Fifty random films with lost, wiped and backed-up cards, against a model of my own. The margins,
  totals, reshoots, the group and "Ready to wipe" agreed, also after a what-if, a loss and Undo. So
  did the CSV on ten of them, and the two wipes that they allowed.
- Fountain and plain-text scripts, with action that looks like dialogue and the reverse, and revisions.
- Double clicks and taps, dragging upward, shortcuts inside a form, two tabs, Back, replacing a film
  and getting it back, damaged project files, markup and formulas in the exports, and a phone's width.
- Films of up to 3,600 takes. A stroke or a what-if took under 2 s, and opening took under 9 s.

### Bugs

1. **A speaker's lines aren't counted if the name ends in "IN" or "TO" and has a colon after it.**
   - Input: start a film from `INT. HALL - DAY // MARA: / Who is it? // MARTIN: / It's me. // OTTO: /
     And me. // TEO: / Come in.` Press New take, and log it as it's offered.
   - Right answer: four lines, by four speakers. README.md says that a speaker's name is in capitals,
     and MARTIN and OTTO are written just as MARA and TEO are.
   - What it did: the form says "2 lines, spoken by MARA:, TEO:", with no warning. MARTIN's and OTTO's
     speeches are shown as action, so they get no verdict and can never be a reshoot. Nobody was
     ticked for them, yet the page says "Nothing to redo. The editor has a picture of every line."

2. **Words between two brackets on a speech's first row aren't counted as spoken, so rewording them
   keeps the old picture.**
   - Input: start a film from `INT. HALL - DAY // MARA / (low) I never loved you. (beat) / Go.`, and
     log a take. Revise "never" to "always".
   - Right answer: a warning that one line loses its marks, and then "No picture". README.md says that
     a reworded line counts as never shot, and that's what happens without the "(beat)".
   - What it did: it gave no warning. The line still says "A001 only", and the panel says "Nothing to
     redo", though nobody was filmed saying the new words. With A001 lost, the reshoot quotes only
     "Go.", on the page and in both exports.

### For the owner to decide

I saw each of these. README.md allows them or is silent, but they could hurt a user.

1. **Should more off-screen directions start wavy?** `(O. S.)` with a space, `(O/S)`, `(OFF)` and
   `(VOICE OVER)` start straight for a ticked speaker, so the line counts as seen. So does an O.S. in
   a direction that wraps, as in `MARA / (O.S., shouting from / the deck) / Hi`, or in a second
   direction right under the first.
2. **Should removing a dead drive's copies hide a reshoot?** Shoot a scene on one card, check it on
   two drives, wipe it, and mark both drives lost. The scene is a reshoot. Remove both copies, as you
   must to remove the drives, and it's folded away as "Not shot yet". README.md has this as an open
   question. I'd keep it a reshoot, since the footage was shot and is gone.
3. **Should "Ready to wipe" allow for takes that the page can't hold?** A scene with no dialogue has
   no New take, so its clips can't be logged. And cutting a scene deletes its takes, which made A001
   "Ready to wipe" although its take of that scene had never been copied. The revision warned of
   deleting takes, but not of that.
4. **Should a new scene get a cut scene's takes just for having its heading?** In the sample, replace
   scene 14 with `EXT. CAR DECK - DAWN #40# // BOY / Is it morning?`. The form warns only of lost
   marks. Scene 40 gets 14A-1, 14B-1 and 14C-1, so it's listed as a reshoot, and not as not shot yet.
5. **Should these two revisions warn?** Both keep a picture in silence.
   - Changing `(whispering)` to `(screaming)` leaves the line covered.
   - Have two unnumbered scenes with the same heading and lines, shoot the second, and insert a scene
     above them. The take moves to the first.
6. **Should the form point out what it may have misread?** Its list of speakers is the only hint.
   - `McKay / Three.` and `ANN and BOB / Four.` are action, so those lines are never counted.
   - Two speeches side by side in plain text are one line, by one speaker with both names.
   - `FADE OUT. / THE END` is a speech, and so is action whose first row is all capitals.
   - An unnumbered scene between `#1#` and `#2#` is numbered 2 as well, so two entries read
     "Scene 2, line 1".
7. **Is the browser's room for a film enough?** One of 2,400 takes (2.1 MB) was saved. One of 3,600
   long takes (5.7 MB) wasn't. The page said so, and a reload brought back the film before it.
