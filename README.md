# The Quiz You Can't Predict

An owl shows you invented shells, beetles and seedpods, for three seconds each. At any moment a pair may appear, and you pick the one that you saw over its close cousin. Your report card plots your accuracy against the number of slides in between, says whether outline, color or markings faded first, and checks whether you just got tired.

Choose 12, 24 or 36 questions, and begin. Answer with a click, or with ← and →. P pauses. Your last 50 report cards stay in your browser, and can be pooled into one curve.

    stet run --watch    # serves the page on port 8080
    stet prove          # proves the rules
    stet test           # runs the tests
    stet release        # writes the site to site/dist

The page is written in Stet, whose pages are experimental. It has only been tried in Chromium. Running it needs Node 22.15 or later, and two of the tests need Chromium.

## Questions for the owner

1. **Should a feature be named as fading first if it then recovered?** Today it can be. In a 12-question lesson, one slip in color at a gap of 2–5 outranks missing outline at both longer gaps. A simulated pupil who gets 90% right, but guesses color past a gap of 5, is told only of another feature on 25%, 12% and 11% of cards at the three lengths. One who forgets nothing, but tires and guesses through the last third, has a feature named as fading on over 80% of cards, since it's the bands that are spread in time, and not each feature within a band. The card does call it a hint. The alternative is to say "too early to tell" unless the drop is clear, which would take several lessons.
2. **Do "at most once" and "never been shown" mean in a lesson, or ever?** They hold within a lesson, and for the last 180 families that you've seen. There are only 540, so from about the sixth standard lesson some cousins have been seen before, and by the twentieth about a quarter have. A few specimens are tested again too. "Ever" needs many more specimens, and a record of each.
3. **May the 51st card push out the first?** It does, and the page doesn't say so. A browser has room for about 500.
4. **Should an unfinished lesson survive a reload?** The browser asks first, but its answers aren't saved, so a phone that discards the tab loses them.
5. **May the fourth question from the end always have a gap of 14 or more?** That makes up for the first such question having to come late. It doesn't give away the question's time or its answer. Specimens with long gaps are also bound to be studied earlier, when the player is fresher. Opening with 15 specimens and no question would let the last four come in any order.

## The rules, and what's proved

These are proved for every lesson. Most are claims on the types in `rules/lesson.stet` and `rules/sitting.stet`.

- **Each specimen is tested at most once** in the lesson.
- **Its cousin has never been shown.** It's on no other slide of the lesson, and isn't from a family that's on the first screen, or that was on the list of those that you've met lately, either when the lesson began or when its specimen came up. It differs in exactly one of outline, color and markings.
- **The recorded gap is the exact number of slides between study and test.** Slides are passed one at a time, and no question is skipped or answered twice.
- **Long and short gaps are spread across the lesson.** Gaps fall in four bands: 0–1, 2–5, 6–13 and 14–29. At no point has one band had more than one question more than another, and they end level. Each band asks about each feature equally often.
- **An open question keeps its answer.** Until you pick, what the slide is given and what the teacher says would be the same if the other specimen were the right one.
- **A lesson has as many questions as its length says, and ends on one.**

These are proved for the report card.

- A card is made at the last answer and no sooner, and has every answer. Its first, middle and last thirds have the same mix of bands.
- The curve has one point for each band that was asked about, in order. A point's score counts just the answers whose gaps are in its band, and a ring's just those with its exact gap.
- A percentage is within one point of its score, and is 100 only if nothing was missed.
- A feature has faded at the first band where its score is under 75%, and stays under as each longer band is counted in. So one that you never missed hasn't faded, and one that's under 75% in all, or in the longest band, has. The features that are named as first are just those that faded earliest.
- Pooling adds the open card only if it isn't among the saved ones, and leaves out none of the others. Adding to the 50 cards or to the 180 families drops only the oldest.
- Only a pick can ask the archive to save a card, and it's only asked to erase them after a yes in a dialog. What the archive then writes is only tested. This relies on Stet's experimental model of pages.

The proofs stop at the values that the views are given. None says what's drawn or when, or that the page passes the right list of families to the lesson, or the right card to the archive.

## What's only tested

- That the scheduler finishes.
- These are tested on about 4,800 questions for each length, both for a newcomer and with families met before:
  - The bands' questions come within one slide of each other, on average.
  - No slide or lull is a safe bet for a question. After the first four questions, a lull of up to five slides leaves the chance of one between 30% and 50%.
  - The answer is as often on either side. None of seven clues, such as the last answers' sides or the look of the left specimen, gets a guesser to 55%.
- That each picture is its specimen's drawing, and that cousins are drawn and described differently in the feature that they should be. The tests compare paths and paints, and read the style sheet, but see no pixels.
- That nothing else on the screen gives away an open question's answer.
- That each family that's pictured, on a slide or on an old card, is put on the list, and that a lesson is given that list as it grows, even in another tab.
- That the page warns you just when leaving would lose answers, and that the keyboard can bring up whatever a chart's tooltips say.
- Where a point stands within its band, the 80% intervals, the check for tiredness and the card's sentences.
- All else that the page draws, and its timing, keys, pauses and saving. A simulated pupil (`pupil.tests`) sits whole lessons knowing only the drawings and words that were on the screen, and counts each gap for itself. The report card is compared with its notes.

What's read back from the browser is checked at run time, but only for its form, such as gaps from 0 to 29 and at most 180 families. A saved card isn't checked again for balance, and one card that can't be read hides them all.

## Where the brief was silent

- Other questions count as slides in a gap. A question has no time limit, and is followed by two seconds of feedback. Some specimens are never tested.
- The line for fading is 75%, which is halfway between knowing and guessing. Ties are all named.
- There are 540 families of eight specimens. A lesson avoids the last 180 families that you saw, on a slide or on a report card, which is about four standard lessons. If the browser won't save that list, it lasts until a reload. A specimen that you've already studied isn't withdrawn if you meet its family in another tab before its question.
- A pause hides the slide and stops its clock, and hiding the tab pauses. A lesson that's left or reloaded before its last answer gets no card, since part of a lesson isn't balanced. Once you've given an answer, the browser asks before the page goes.
- This is a game, and not a calibrated test. One lesson has few questions, and nobody has measured whether the three kinds of cousin are equally hard to tell apart.

## The code

It's all in site/src. `rules/` has the proved rules, `art/` draws the specimens, `words/` has their names and the teacher's sentences, and `views/` has the screens. `school.stet` runs a lesson, and `archive.stet` saves.

The page uses Stet's look, data table, dialogs, tabs, tooltips, shortcuts and icons. It leaves out toasts, since feedback has to come and go with its slide. Stet has no part for charts here, so those are plain SVG.
