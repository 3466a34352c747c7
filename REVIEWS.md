# Reviews

## 2027-01-08, of commit 2d24457

I found two bugs, both in reading a screenplay, and none in the rules that are proved. In the inputs
below, ` / ` parts two rows, and ` // ` stands for a blank row.

### What I tried

All of it was on the built page in Chromium, apart from some scripts that I gave only to the reader.

- Fifty random films with lost, wiped and backed-up cards, against a model of my own. The margins,
  totals, reshoots, the group and "Ready to wipe" agreed, also after a what-if, a loss and Undo. So
  did the CSV on ten of them, and the two wipes that they allowed.
- Fountain and plain-text scripts, with action that looks like dialogue and the reverse, and revisions.
- Double clicks and taps, dragging upward, shortcuts inside a form, two tabs, Back, replacing a film
  and getting it back, damaged project files, markup and formulas in the exports, and a phone's width.
- Films of up to 3,600 takes. A stroke or a what-if took under 2 s, and opening took under 9 s.

### Bugs

1. **A speaker's lines aren't counted if the name ends in "IN" or "TO" and has a colon after it.**
   - Input: start a film from `INT. HALL - DAY // MARA: / Who is it? // MARTIN: / It's me. // OTTO: /
     And me. // TEO: / Come in.` Press New take, and log it as it's offered.
   - Right answer: four lines, by four speakers. README.md says that a speaker's name is in capitals,
     and MARTIN and OTTO are written just as MARA and TEO are.
   - What it did: the form says "2 lines, spoken by MARA:, TEO:", with no warning. MARTIN's and OTTO's
     speeches are shown as action, so they get no verdict and can never be a reshoot. Nobody was
     ticked for them, yet the page says "Nothing to redo. The editor has a picture of every line."

2. **Words between two brackets on a speech's first row aren't counted as spoken, so rewording them
   keeps the old picture.**
   - Input: start a film from `INT. HALL - DAY // MARA / (low) I never loved you. (beat) / Go.`, and
     log a take. Revise "never" to "always".
   - Right answer: a warning that one line loses its marks, and then "No picture". README.md says that
     a reworded line counts as never shot, and that's what happens without the "(beat)".
   - What it did: it gave no warning. The line still says "A001 only", and the panel says "Nothing to
     redo", though nobody was filmed saying the new words. With A001 lost, the reshoot quotes only
     "Go.", on the page and in both exports.

### For the owner to decide

I saw each of these. README.md allows them or is silent, but they could hurt a user.

1. **Should more off-screen directions start wavy?** `(O. S.)` with a space, `(O/S)`, `(OFF)` and
   `(VOICE OVER)` start straight for a ticked speaker, so the line counts as seen. So does an O.S. in
   a direction that wraps, as in `MARA / (O.S., shouting from / the deck) / Hi`, or in a second
   direction right under the first.
2. **Should removing a dead drive's copies hide a reshoot?** Shoot a scene on one card, check it on
   two drives, wipe it, and mark both drives lost. The scene is a reshoot. Remove both copies, as you
   must to remove the drives, and it's folded away as "Not shot yet". README.md has this as an open
   question. I'd keep it a reshoot, since the footage was shot and is gone.
3. **Should "Ready to wipe" allow for takes that the page can't hold?** A scene with no dialogue has
   no New take, so its clips can't be logged. And cutting a scene deletes its takes, which made A001
   "Ready to wipe" although its take of that scene had never been copied. The revision warned of
   deleting takes, but not of that.
4. **Should a new scene get a cut scene's takes just for having its heading?** In the sample, replace
   scene 14 with `EXT. CAR DECK - DAWN #40# // BOY / Is it morning?`. The form warns only of lost
   marks. Scene 40 gets 14A-1, 14B-1 and 14C-1, so it's listed as a reshoot, and not as not shot yet.
5. **Should these two revisions warn?** Both keep a picture in silence.
   - Changing `(whispering)` to `(screaming)` leaves the line covered.
   - Have two unnumbered scenes with the same heading and lines, shoot the second, and insert a scene
     above them. The take moves to the first.
6. **Should the form point out what it may have misread?** Its list of speakers is the only hint.
   - `McKay / Three.` and `ANN and BOB / Four.` are action, so those lines are never counted.
   - Two speeches side by side in plain text are one line, by one speaker with both names.
   - `FADE OUT. / THE END` is a speech, and so is action whose first row is all capitals.
   - An unnumbered scene between `#1#` and `#2#` is numbered 2 as well, so two entries read
     "Scene 2, line 1".
7. **Is the browser's room for a film enough?** One of 2,400 takes (2.1 MB) was saved. One of 3,600
   long takes (5.7 MB) wasn't. The page said so, and a reload brought back the film before it.

## 2027-01-08, a second review, of commit 0207be3

The code is the same as in the review above, whose bugs and questions are still open and aren't
repeated here. I found two more bugs. Neither loses data or gives a wrong verdict. Inputs are written
as above.

### What I tried

All of it was on the built page in Chromium. It went right, apart from what's listed below.

- About 2,600 random presses, shared between pairs of tabs. Nothing panicked. At 12 points a reload
  kept the film, and the exported script's marks and margins and the take log's first page agreed with
  a model of my own.
- Printing the lined script to PDF, with 20 takes to a scene and long labels, and dashes in the CSV.
- Killing the browser a second after a change, full storage, a frozen tab, and opening a file twice.
- A stroke that scrolls through 80 lines, a canceled touch, the other mouse buttons, Escape pressed
  again and again, odd take numbers, and deleting a take from a filtered log.
- A film of 150 scenes and 1,632 lines: jumping to its reshoots, 110 strokes, and typing a revision,
  which took about 0.2 s a key.
- Script files with other line endings and encodings, page breaks, and splitting, joining and copying
  scenes in a revision.

### Bugs

1. **In a longer film, pressing a reshoot or a scene in the strip shows some other scene.**
   - Input: in a window of 1,440 by 900, start a film of 30 scenes, each `INT. ROOM n - DAY // ANN /
     Line 1. // BOB / Line 2.`, with n from 1 to 30. Without scrolling the script, press 15 in the
     strip. Or reload, open "Not shot yet: 30 scenes" and press "Scene 15, lines 1–2".
   - Right answer: scene 15's lines come into view. The button is named "Go to scene 15", and
     TICKET.md says that an entry "still leads to its lines".
   - What it did: it showed scenes 22 to 25, and stayed there. Pressing 15 again got it right.
   - Real reshoots miss too. Log a take of scene 15 with BOB unticked, reload, and press "Scene 15,
     line 2". It showed scenes 20 to 23.
   - Long scenes miss the other way. With 10 scenes of 20 lines, "Scene 8, lines 1–20" showed the end
     of scene 6 and the start of 7. With 90 scenes of 13 lines, on a phone of 390 by 800, "Scene 45,
     lines 1–13" showed only scene 44. In my film of 150 scenes, three of five reshoots missed.

2. **A script file whose rows end in a carriage return alone is said to have no dialogue.**
   - Input: in New film, press "Read a file…" and choose one that holds
     `INT. HALL - DAY\r\rANN\rOne.\r`, as older Mac programs write text.
   - Right answer: "1 scene and 1 line, spoken by ANN." The form's box shows a well-formed script.
   - What it did: under that script it said "No dialogue yet. Begin a scene with INT. or EXT., …".
     Typing a space in the box gave the right answer.

### For the owner to decide

I saw each of these. README.md or a ticket allows them or is silent, but they could hurt a user.

1. **Should a numbered heading without INT. or EXT. start a scene?** In `12 INT. HALL - DAY 12 // ANN /
   One. // 13 MONTAGE 13 // ANN / Two.` there's no scene 13. Its line joins scene 12, so a take of
   scene 12, logged as it's offered, covers it, and the page says "Nothing to redo". The same goes for
   `I./E. CAR - DAY`. This is the harm that you reported for A13, so I'd make both headings.
2. **Should a page break be able to hide a speech?** In plain text, a page number or
   `12 CONTINUED: 12` right above a name turns that speech into action, with no warning. So
   `INT. HALL - DAY // ANN / One. // 2. / BOB / Two.` has one line, and a take of it gives "Nothing to
   redo". README.md does say that a speech needs a blank row above it.
3. **Should a scene's own `#14#` count for more than an exact copy of it?** In the sample, paste a copy
   of scene 14 at the end as `#40#`, and add a line to scene 14 or just reword its action. With no
   warning, 14A-1, 14B-1 and 14C-1 move to scene 40, and scene 14 is "Not shot". README.md warns of
   twins that swap numbers, but here scene 14 kept its number.
4. **Should going again fill a gap that was erased?** Log a take of three lines of ANN's, and erase
   the second. Go again, and log the form as it's offered. The new take is straight on that line, so
   its reshoot goes. That's the ticket's rule, but the repeated take never had the picture.
5. **Should splitting a shot scene leave half of it "Not shot"?** In the sample, put a new heading
   above "The seat by the window". The form warns that three lines lose their marks. They're then
   folded away as not shot yet, though they were shot and A002 holds their only picture, and the page
   no longer says that they depend on it.
6. **Should these start wavy too?** `ANN V.O. / Hi`, `ANN [O.S.] / Hi` and `ANN / (O.S.) Hi` all
   start straight, so the line counts as seen.
7. **Should New take offer a slate that another scene has?** Log 1A-1 in an unnumbered scene, and
   insert a scene above it. That one is offered 1A-1 on the same card, so two takes look like one.
8. **Should the page work on a phone held sideways?** At 844 by 340, about 35 pixels of the script
   show under a scene's heading. "Scene 12, lines 4–5" showed only part of line 3.
9. **Should it read UTF-16 and Latin-1 scripts?** Both are refused with "That isn't a text file. Save
   the script as Fountain or plain text", though they are plain text. It doesn't mention UTF-8.
