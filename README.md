# The Quiz You Can't Predict

An owl shows you invented shells, beetles and seedpods, for three seconds each. At any moment a pair may appear, and you pick the one that you saw over its close cousin. Your report card plots your accuracy against the number of slides in between, says whether outline, color or markings faded first, and checks whether you just got tired.

Choose 12, 24 or 36 questions, and begin. Answer with a click, or with ← and →. P pauses, and from there you can finish early. Your newest 50 report cards stay in your browser, in a gradebook where you can follow your progress, pool them into one curve, or save them to a file.

    stet run --watch    # serves the page on port 8080
    stet prove          # proves the rules
    stet test           # runs the tests
    stet release        # writes the site to site/dist

The page is written in Stet, whose pages are experimental. It has only been tried in Chromium. Running it needs Node 22.15 or later, and seven of the tests need Chromium.

## Finishing early

"Finish early", in the pause, ends the lesson at once and opens a report card. It can be had from your 12th answer until you give the last, which makes the card by itself. So a lesson of 12 questions can't finish early.

**The card holds your first 12 answers, or your first 24 once you've given that many.** Any later ones are left off, so 23 answers make a card of 12. Only at each twelfth answer has every feature been asked about equally in every band of gaps, and the card's findings, its pools and its files all rely on that.

- The pause says beforehand how many answers the card will have, and whether any will be left off. Until there are 12, the button is disabled, and the pause says how many more it takes.
- A question that's open is neither right nor missed, and isn't on the card.
- The card is an ordinary one, dated when you finish. A lesson never gets two.
- All that the lesson showed stays in the count of specimens, whether or not it's on the card.
- On a card of 12 that was finished early, the longest gaps come some two slides later than the shortest, on average, and on one of 24 about one slide. A whole lesson makes up for that in its last four questions.

## The gradebook

The first screen shows your newest six cards. The gradebook lists them all, newest first by finishing time, and any of them opens.

- Its chart has a dot for each card, oldest first, with an 80% bar. From four cards on, a sentence compares all the answers on the older half with those on the newer half, by the main curve's rule. The middle card of an odd number is left out.
- "Pool these" opens a report of just the ticked cards, and needs two or more. "Remove these" asks first, and leaves the count of specimens and the list of families alone. Ticks last until you leave the screen.
- "Erase them", on the first screen, erases every card, and its question says how many that is. That includes this tab's unsaved cards, and anything damaged goes too. You're asked again if another tab has added a card meanwhile.
- A lesson that you finish is always kept, with the newest 49 of the others, even if all of those are dated later. After that it's a card like any other, and goes by its date.

## Files

"Save to a file" downloads your readable cards, the count of specimens and the list of families. "Bring in a file" merges such a file with what's here. It first says how many of the file's cards are new, already here and unreadable, how many of the oldest won't fit, and how many of those are yours, if any are. Nothing changes unless you agree, and you're asked again if another tab has changed your cards meanwhile.

- Cards with the same time and answers are one card, and the newest 50 of both sets are kept. In a tie for the last place, yours stays.
- A file's card is unreadable unless it has a lesson's shape. That's 12, 24 or 36 answers in the order of their slides, with bands and features balanced as below, no specimen tested twice, and each gap reaching back to a study slide of its own. No lesson has more study slides than the collection has families. The other cards still come in, even from a file that's no longer JSON.
- The count gains all that's in the file's count, even if no card is new, so the collection may run out sooner. If the file's count can't be read, the dialog says that specimens may return. A count that's damaged here is left out of the file, so that the other browser says so too.
- The file's families fill any room in the list, as its oldest.
- A file with nothing readable, or of over 2 MB (2,000,000 bytes), is refused with the reason.
- If the browser won't save the merged cards, the page says so and keeps the old ones. The count still gains the file's. If it won't save the count, the page says that too, and no card comes in.

Files have these limits.

- **Two browsers may have taught the same specimen** before they were merged, so it can be on two cards.
- **A file that's cut short** can't say how many cards it has lost, so the dialog counts only those that left a trace.
- **An old file brings back** cards that you've since removed or erased, and a count that was spent before you started afresh.

## How long the collection lasts

There are 540 families of eight specimens, and ten families are kept for the first screen. The browser counts each specimen that's been on your screen, on a slide or on a report card, whether or not you finished the lesson. A reload doesn't change the count, and nor does erasing or removing cards. A lesson teaches no specimen that's been counted, and sets none against a cousin that has. It also avoids the last 180 families that you saw, which is about four lessons of 24 questions.

**That lasts for about 95 lessons of 12 questions, 54 of 24, or 37 of 36.** When too little is left for the lesson that you chose, you're told before its first slide. If you carry on, the count starts afresh, and specimens may return. If you don't, it stays as it is, and a shorter lesson may still fit.

These limits remain.

- **Lessons from before there was a count** aren't in it, apart from what you've since looked at on their cards.
- **Two tabs** share the count, and a cousin is counted as soon as its specimen is studied. If one tab uses up what the other was going to teach, that lesson stops to tell you, even partway through. A specimen that you've already studied isn't withdrawn if, before its question, another tab shows it or its cousin on a card that's older than the count, or starts the count afresh. If two tabs turn a slide within a few milliseconds of each other, one may miss what the other showed, or save over it.
- **Full storage.** The count takes under 1 KB and never grows, so once it's been saved there's room for it. Until then it has the limits below.
- **If the count or the list is damaged,** the first screen says that what you've seen may return, and that record starts again from nothing.

## Full storage, and two tabs

Each save starts from what's in the browser at that moment, so what another tab has added or removed stands.

- **A card that can't be saved says so on its report,** for as long as that's true. Its tab still lists it, and "Save to a file" includes it. Once there's room, it's saved with that tab's next card, or when you remove cards or bring in a file there.
- **Specimens and families that can't be saved** are still avoided in their tab, along with all that's in the saved count. The tab tries again each second, and adds them once there's room.
- Erasing and counting afresh work however full storage is. So does removing cards, in Chromium. If a browser refuses that, nothing is removed, and the gradebook says so.

These limits remain.

- **What's unsaved is only in its own tab,** and is lost if that's reloaded or closed first. Until it's saved, another tab may picture those specimens. Erasing or counting afresh in another tab doesn't reach it, so it's still added afterward.
- **Unsaved cards are saved together or not at all,** even if there's room for one of them.
- **The list shows at most 50 cards.** One that an unsaved card pushes off isn't gone until the next card is saved, so "Erase them" and files count it, and can have more than 50. A removal doesn't save the unsaved cards if they would make more than 50.
- **A background tab may be slow to try again,** since browsers hold back its timers by up to a minute, and a frozen one waits until it wakes.
- **If two tabs save within a few milliseconds of each other,** one may save over the other, since a browser has no lock for this. That can lose a card or a counted specimen without a word, or undo a removal, an erasure or a fresh count.
- **A browser that's killed** can lose its last minute of saves, cards included.

## The rules, and what's proved

The proofs cover what the page works out, and not what it draws or saves. **None says that a card or a count reaches the browser's storage, or that a tab knows what another has saved.** Nor does any say that the page hands each rule the right count, list of families, card or file. Those are only tested.

These are proved for every lesson. Most are claims on the types in `rules/lesson.stet` and `rules/sitting.stet`.

- **Each specimen is tested at most once** in the lesson.
- **Its cousin has never been shown.** What's proved is that it's on no other slide of the lesson. Its family isn't on the first screen, and wasn't on the list of those that you've met lately when the lesson began, or when its specimen came up. It differs in exactly one of outline, color and markings.
- **Neither of a pair is from an earlier lesson.** What's proved is that neither is in the count when their specimen comes up, and that counting a specimen adds just that one, and forgets none. That the count has all that you've seen is only tested, and has the limits above.
- **The count only starts afresh if you agree,** in the dialog that says so. A lesson that's under way only runs out of specimens if none would do, and an empty count never stops one from beginning.
- **The recorded gap is the exact number of slides between study and test.** Slides are passed one at a time, and no question is skipped or answered twice.
- **Long and short gaps are spread across the lesson.** Gaps fall in four bands: 0–1, 2–5, 6–13 and 14–29. At no point has one band had more than one question more than another, and they end level. Each band asks about each feature equally often.
- **An open question keeps its answer.** Until you pick, what the slide is given and what the teacher says would be the same if the other specimen were the right one.
- **A lesson has as many questions as its length says, and ends on one.**

These are proved for the report card.

- A whole lesson's card is made at the last answer and no sooner, and has every answer. Its first, middle and last thirds have the same mix of bands, and so do an early card's.
- The curve has a red dot for each band that was asked about, in order, and a small ring for each exact gap. Each one's score counts just the answers at those gaps.
- A percentage is within one point of its score, and is 100 only if nothing was missed.
- A feature has faded at the first band where its score is under 75%, and stays under as each longer band is counted in. So one that you never missed hasn't faded, and one that's under 75% in all, or in the longest band, has.
- A fade is clear if the 95% Wilson interval of the feature's answers, in that band and all longer ones together, lies wholly under 75%. It's proved that just those answers are used, and that a clear fade takes at least two misses and a score under 75%. The interval's arithmetic is only tested.
- A feature is picked out as the first to fade just when its fade is clear, and no other feature faded earlier.
- "All N lessons" has the open card once, and all the others in the gradebook.
- A new card pushes only the oldest of the others out of a full gradebook. A new family pushes only the oldest off the list of 180.

These are proved for finishing early.

- There's an early card to be had just from the 12th answer until the last is given.
- **It changes no answer, and makes none up.** The card has your first answers, as you gave them and in order, and never an open question. It leaves off fewer than 12.
- **It has as many answers as were worked out for the pause.** That the pause shows that figure is only tested.
- It's as balanced as a whole lesson's card, in its bands and its features.
- **A lesson makes no second card.** Finishing early ends the lesson as it makes the card. Otherwise only the last answer makes one, and after that nothing can be picked, and there's no early card. That a card is saved just once is only tested.

These are proved for the gradebook and its files.

- The list has each card once, newest first. The trend's halves are the same size, and leave out only the middle card.
- **A pool has exactly the answers of the cards that it's given.** That those are the ticked ones is only tested. Removing takes out just the cards that it's given.
- **A merge never counts a lesson twice or alters a card.** It keeps at most 50, and only leaves one out for 50 that are at least as new. Its figures for new, already here and left out are exact. It only goes ahead if your cards are still those that it was worked out from, and then costs you just as many as was worked out. That the dialog shows those figures is only tested.
- A file's card is only accepted if it has a lesson's shape, and the check for that passes just the cards that are described above. Decoding the file, and counting its unreadable cards, are only tested.
- **A merged count has just the specimens of the two counts,** and lessons avoid all of a count, as above. Your list of families keeps all of its own, in order, and takes the file's until it's full.
- **Adding a tab's unsaved cards to the saved ones** makes up no card and brings none back. It only leaves one out of a full gradebook, for the latest lesson's card and others that are at least as new. Adding its unsaved specimens to the saved count gives just those of both.
- Only an answer, or finishing early, adds a lesson's card. Erasing, removing and bringing in a file each take a yes in a dialog. Both proofs rely on Stet's experimental model of pages. The number of cards in the question for "Erase them" is only tested.

## What's only tested

- That the scheduler finishes, and how long the collection lasts.
- These are tested on about 4,800 questions for each length, for a newcomer, with families met before, and through the whole collection:
  - The bands' questions come within one slide of each other, on average. Over a longer lesson's first 12 questions that's three slides, and over its first 24 it's one and a half.
  - No slide or lull is a safe bet for a question. After the first four questions, a lull of up to five slides leaves the chance of one between 30% and 50%.
  - The answer is as often on either side. None of seven clues, such as the last answers' sides or the look of the left specimen, gets a guesser to 55%.
- That each picture is its specimen's drawing, and that cousins are drawn and described differently in the feature that they should be. The tests compare paths and paints, and read the style sheet, but see no pixels.
- That nothing else on the screen gives away an open question's answer.
- That each specimen that's pictured, on a slide or on an old card, is counted and has its family put on the list, and that a lesson is given both as they grow, even in another tab. A simulated regular (`regular.tests`) takes 20 lessons, and never forgets a picture.
- That the page warns you just when leaving would lose answers, and that the keyboard can bring up whatever a chart's tooltips say.
- Where a point stands within its band, the intervals, the check for tiredness and the card's sentences. The 95% interval is compared with the textbook's for every score that a pool can have. The card says "may have" of a fade that isn't clear, and says that the curve fell or rose only if its first and last 80% bars are apart. If the curve fell but no feature faded, it says that each still scored 75% or more at gaps of 14–29, in place of "Nothing faded".
- That a damaged card costs no other, even if what's saved, or a file, is no longer JSON.
- That every real lesson's card, whole or finished early, passes the check for shape, and reads the same in another browser. That a file's count reaches the next lesson, which the regular tries with 20 lessons in one browser and 10 in another.
- The trend's chart and sentence, and what happens when another tab changes the cards during a dialog.
- What's saved, and what you're told, when storage is full. Two tabs take random steps as storage fills and empties, and their cards (`unsaved_cards.tests`) and the saved count (`regular.tests`) are compared with plain models. The tests' full storage refuses every save, so a removal from storage that's really full was only tried by hand.
- That what a dialog says it will do to a damaged gradebook is still so after a reload.
- That the pause and the gradebook fit a 390 px phone, and that a question there takes at most 150 px. That's with Liberation Serif, where the wordiest takes 130 px, so another font has room for one more line.
- All else that the page draws, and its timing, keys, pauses and saving. A simulated pupil (`pupil.tests`) sits whole lessons knowing only the drawings and words that were on the screen, and counts each gap for itself. The report card is compared with its notes.

What's read back from the browser is checked at run time, but only for its form, such as gaps from 0 to 29 and at most 180 families. A card is checked for a lesson's shape as it comes from a file, but not once it's saved. One that can't be read is left out, and the first screen and the gradebook say so until the cards are next saved, which drops it.

## Where the brief was silent

- Other questions count as slides in a gap. A question has no time limit, and is followed by two seconds of feedback. Some specimens are never tested.
- The line for fading is 75%, which is halfway between knowing and guessing. Ties are all named, unless only some of them are clear.
- A clear fade can still be chance. A simulated player who gets 85% at every gap has a feature named outright on about 7% of 24-question cards, and on under 1% of pools of five. One who gets 90%, but tires and guesses through the last third, has one named on about 10% and 7%.
- The fourth question from the end of a whole lesson always has a gap of 14 or more, to make up for the first such question having to come late.
- A pause hides the slide and stops its clock, and hiding the tab pauses. A lesson that's left or reloaded before its last answer gets no card, even if it could have finished early. Once you've given an answer, the browser asks before the page goes.
- This is a game, and not a calibrated test. One lesson has few questions, and nobody has measured whether the three kinds of cousin are equally hard to tell apart.

## The code

It's all in site/src. `rules/` has the proved rules, `art/` draws the specimens, `words/` has their names and the teacher's sentences, and `views/` has the screens. `school.stet` runs a lesson, and `archive.stet` saves, through `record.stet`.

The page uses Stet's look, data table, dialogs, tabs, tooltips, shortcuts, icons and the file button from uploads. It leaves out toasts, since feedback has to come and go with its slide, and word of a file has to stay until the next one is chosen. Nothing is sent anywhere, so it has no use for the queue of uploads. Stet has no part for charts here, so those are plain SVG.
