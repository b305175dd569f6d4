# The Quiz You Can't Predict

An owl shows you invented shells, beetles and seedpods, for three seconds each. At any moment a pair may appear, and you pick the one that you saw over its close cousin. Your report card plots your accuracy against the number of slides in between, says whether outline, color or markings faded first, and checks whether you just got tired.

Choose 12, 24 or 36 questions, and begin. Answer with a click, or with ← and →. P pauses. Your last 50 report cards stay in your browser, and can be pooled into one curve.

    stet run --watch    # serves the page on port 8080
    stet prove          # proves the rules
    stet test           # runs the tests
    stet release        # writes the site to site/dist

The page is written in Stet, whose pages are experimental. It has only been tried in Chromium. Running it needs Node 22.15 or later, and two of the tests need Chromium.

## The rules, and what's proved

These are proved for every lesson. Most are claims on the types in `rules/lesson.stet` and `rules/sitting.stet`.

- **Each specimen is tested at most once.**
- **Its cousin has never been shown.** It's on no other slide of the lesson, and isn't from a family that's on the first screen, or that was on the list of those that you've met lately when the lesson began. It differs in exactly one of outline, color and markings.
- **The recorded gap is the exact number of slides between study and test.** Slides are passed one at a time, and no question is skipped or answered twice.
- **Long and short gaps are spread across the lesson.** Gaps fall in four bands: 0–1, 2–5, 6–13 and 14–29. At no point has one band had more than one question more than another, and they end level. Each band asks about each feature equally often.
- **An open question keeps its answer.** Until you pick, what the slide is given and what the teacher says would be the same if the other specimen were the right one.
- **A lesson has as many questions as its length says, and ends on one.**

These are proved for the report card.

- A card is made at the last answer and no sooner, and has every answer. Its first, middle and last thirds have the same mix of bands.
- The curve has one point for each band that was asked about, in order. A point's score counts just the answers whose gaps are in its band, and a ring's just those with its exact gap.
- A feature has faded at the first band where its score is under 75%, and stays under as each longer band is counted in. So one that you never missed hasn't faded, and one that's under 75% in all, or in the longest band, has. The features that are named as first are just those that faded earliest.
- Pooling adds the open card only if it isn't among the saved ones, and leaves out none of the others. Adding to the 50 cards or to the 180 families drops only the oldest.
- Only a pick can save a card, and cards are only erased after a yes in a dialog. This relies on Stet's experimental model of pages.

The proofs stop at the values that the views are given. None says what's drawn or when, or that the page passes the right list of families to the scheduler, or the right card to the archive.

## What's only tested

- That the scheduler finishes.
- These are tested on about 4,800 questions for each length, both for a newcomer and with families met before:
  - The bands' questions come within one slide of each other, on average.
  - No slide or lull is a safe bet for a question. After the first four questions, a lull of up to five slides leaves the chance of one between 30% and 50%.
  - The answer is as often on either side. None of seven clues, such as the last answers' sides or the look of the left specimen, gets a guesser to 55%.
- That each picture is its specimen's drawing, and that cousins are drawn and described differently in the feature that they should be. The tests compare paths and paints, and read the style sheet, but see no pixels.
- That nothing else on the screen gives away an open question's answer.
- That each family that you study is put on the list, and that the next lesson is given that list.
- Where a point stands within its band, the percentages, the 80% intervals, the check for tiredness and the card's sentences.
- All else that the page draws, and its timing, keys, pauses and saving. A simulated pupil (`pupil.tests`) sits whole lessons knowing only the drawings and words that were on the screen, and counts each gap for itself. The report card is compared with its notes.

What's read back from the browser is checked at run time, but only for its form, such as gaps from 0 to 29 and at most 180 families. A saved card isn't checked again for balance.

## Where the brief was silent

- Other questions count as slides in a gap. A question has no time limit, and is followed by two seconds of feedback. Some specimens are never tested.
- The line for fading is 75%, which is halfway between knowing and guessing. Ties are all named.
- There are 540 families of eight specimens. A lesson avoids the last 180 families that you studied, which is about four standard lessons. Older ones can return, even if you've just seen them on an old report card. So can any if the browser won't save the list, or if two tabs give lessons at once.
- A pause hides the slide and stops its clock, and hiding the tab pauses. A lesson that's left or reloaded before its last answer gets no card, since part of a lesson isn't balanced.
- It's the times of the questions that are balanced. Specimens with long gaps are bound to be studied earlier. The first question with a gap of 14 or more has to come late among the first four, so the last such question always comes first among the last four.
- This is a game, and not a calibrated test. One lesson has few questions, and nobody has measured whether the three kinds of cousin are equally hard to tell apart.

## The code

It's all in site/src. `rules/` has the proved rules, `art/` draws the specimens, `words/` has their names and the teacher's sentences, and `views/` has the screens. `school.stet` runs a lesson, and `archive.stet` saves.

The page uses Stet's look, data table, dialogs, tabs, tooltips, shortcuts and icons. It leaves out toasts, since feedback has to come and go with its slide. Stet has no part for charts here, so those are plain SVG.
