# The Quiz You Can't Predict

An owl shows you invented shells, beetles and seedpods, for three seconds each. At any moment a pair may appear, and you pick the one that you saw over its close cousin. Your report card plots your accuracy against the number of slides in between, says whether outline, color or markings faded first, and checks whether you just got tired.

Choose 12, 24 or 36 questions, and begin. Answer with a click, or with ← and →. P pauses. Your last 50 report cards stay in your browser, and can be pooled into one curve.

    stet run --watch    # serves the page on port 8080
    stet prove          # proves the rules
    stet test           # runs the tests
    stet release        # writes the site to site/dist

The page is written in Stet, whose pages are experimental. It has only been tried in Chromium. Running it needs Node 22.15 or later, and two of the tests need Chromium.

## The rules, and what's proved

These are proved for every lesson. Most are claims on the type in `rules/lesson.stet`.

- **Each specimen is tested at most once.**
- **Its cousin has never been shown.** It's on no other slide of the lesson, and isn't from a family that's on the first screen or on the list of those that you've met lately. It differs in exactly one of outline, color and markings. Keeping that list is only tested.
- **The recorded gap is the exact number of slides between study and test.** Slides are passed one at a time, and no question is skipped or answered twice.
- **Long and short gaps are spread across the lesson.** Gaps fall in four bands: 0–1, 2–5, 6–13 and 14–29. At no point has one band had more than one question more than another, and they end level.

For the report card, it's proved that a band's score counts just the answers whose gaps are in it, that no feature faded earlier than those that are named as first, and that a feature that you never missed is never found to have faded.

## What's only tested

- That the scheduler finishes, and asks about each feature equally often in each band.
- That each band's questions come at the same point of a lesson on average, that the answer is as often on either side, and that after the first four questions, a lull of up to three slides barely changes the chance of one.
- That cousins look different, and are described differently, in the feature that they should.
- The band in which a feature fades, the 80% intervals and the check for tiredness.
- All that the page draws, and its timing, keys, pauses and saving. A simulated pupil (`pupil.tests`) sits whole lessons knowing only what was on the screen, and counts each gap for itself. The report card is compared with its notes.

## Where the brief was silent

- Other questions count as slides in a gap. A question has no time limit, and is followed by two seconds of feedback. Some specimens are never tested.
- A feature has faded at the first band where its score is under 75%, and stays under as each longer band is counted in. Ties are all named.
- There are 540 families of eight specimens. A lesson avoids the last 180 families that you studied, which is about four standard lessons. Older ones can return, as can any if the browser won't save the list.
- A pause hides the slide and stops its clock, and hiding the tab pauses. A lesson that's left or reloaded before its last answer gets no card, since part of a lesson isn't balanced.
- It's the times of the questions that are balanced. Specimens with long gaps are bound to be studied earlier.
- This is a game, and not a calibrated test. One lesson has few questions, and nobody has measured whether the three kinds of cousin are equally hard to tell apart.

## The code

It's all in site/src. `rules/` has the proved rules, `art/` draws the specimens, `words/` has their names and the teacher's sentences, and `views/` has the screens. `school.stet` runs a lesson, and `archive.stet` saves.

The page uses Stet's look, data table, dialogs, tabs, tooltips, shortcuts and icons. It leaves out toasts, since feedback has to come and go with its slide. Stet has no part for charts here, so those are plain SVG.
