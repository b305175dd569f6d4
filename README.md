# The Quiz You Can't Predict

This page is a game that shows you how you forget. An owl shows you invented shells, beetles and seedpods, and interrupts with questions about the ones that you've seen. At the end you get a report card with your own curve of forgetting.

## Take a lesson

You need Stet, and Node 22.15 or later. Run this in the project's folder, and open http://127.0.0.1:8080.

    stet run --watch

1. Choose 12, 24 or 36 questions, and then "Begin the lesson".
2. Study each **specimen**, which stays on its slide for three seconds. Note its three **features**, which are its outline, its color and its markings.
3. At any moment a pair may appear. One is a specimen that you saw, and the other is its **cousin**, which differs from it in just one feature. Click the one that you saw, or press ← or →. There's no time limit, and two seconds of feedback follow. Some specimens never come up.
4. Press P to pause. From there you can resume, leave, or finish early with a shorter card.

Each of a specimen's features comes in two close varieties, which makes a **family** of eight that look alike. The collection has 540 families. Your browser keeps two records, so that lessons don't repeat each other. **The count** has every specimen that's been on your screen, and **the list** has the last 180 families that you saw, which is about four lessons of 24 questions.

## Read your card

A question's **gap** is the number of slides between the specimen and the question about it, counting other questions. If you study a beetle on slide 3 and are asked about it on slide 10, the gap is 6. Gaps fall in four **bands**: 0–1, 2–5, 6–13 and 14–29. The card has four parts.

- **"Your curve of forgetting"** plots your accuracy against the gap, with a red dot for each band and a small ring for each exact gap. Guessing scores 50%. Each dot's pale bar is an 80% interval, which shows where your true accuracy probably lies.
- **"What faded first"** gives each feature its own curve. The line for fading is 75%, which is halfway between knowing and guessing. A fade is **clear** if it's unlikely to be bad luck, and the card says "may have" of any other.
- **"Did you get tired?"** compares the first third of the lesson with the last.
- **"Every question"** shows each specimen beside its cousin.

For example, say that you take 24 questions. You get every outline right, but miss colors at gaps over 5, and markings at gaps over 13. Your four dots are then at 100%, 100%, 67% and 33%. This command has a simulated pupil sit that lesson:

    stet eval site/src/views/report.tests 'forgetful_pupil().tab.texts(css(".score, .finding"))[..3]'

It prints a list of these three lines from the card, and then a summary of the screen.

> 18 of 24 right
>
> Your accuracy was 100% with 0–1 slides in between, and fell to 33% with 14–29.
>
> Color faded first, at gaps of 6–13.

Your newest 50 cards stay in your browser, in the **gradebook**. There you can follow the trend in your scores, **pool** several cards into one steadier report, or save them to a file for another browser.

## What's proved

`stet prove` proves everything in this section, for every input. The proofs are about what the page works out from the count, list, card or file that a rule is given. **None covers what the page draws or saves, or what one tab knows of another.**

### Lessons

- **Each specimen is tested at most once** in a lesson.
- **Its cousin has never been shown** in the lesson, and is on no later slide. It differs from the specimen in exactly one feature. Their family isn't one of the ten on the first screen, and wasn't on the list when the lesson began, or when the specimen came up.
- **A lesson teaches no specimen that's in the count,** and sets none against a cousin that was in it when the specimen came up.
- **The recorded gap is exact.** Slides are passed one at a time, and no question is skipped or answered twice.
- **Long and short gaps are spread across the lesson.** At no point is one band more than one question ahead of another, and they end level. Each band asks about each feature equally often.
- **An open question keeps its answer.** Until you pick, what the slide is given and what the owl says would be the same if the other specimen were the right one.
- A lesson has as many questions as its length says, and ends on one.

### The count and the list

- Counting a specimen adds just that one, and forgets none. Adding a file's count, or a tab's unsaved specimens, gives just the specimens of both.
- The count only starts afresh if you agree, in the dialog that says so. A lesson that's under way only runs out of specimens if none would do, and an empty count never stops one from beginning.
- A new family pushes only the oldest off the list. A file's families fill any room that's left, as its oldest, and your own keep their order.

### Making a card

- A whole lesson's card is made at the last answer and no sooner, and has every answer.
- You can finish early from your 12th answer until you give the last, so a lesson of 12 can't.
- **An early card has your first 12 answers, or your first 24 once you've given that many,** as you gave them and in order. So 23 answers make a card of 12. A question that's still open is neither right nor missed, and isn't on it.
- An early card is as balanced in bands and features as a whole lesson's, which is why it stops at a twelfth answer. The first, middle and last thirds of either have the same mix of bands.
- **A lesson makes no second card.** Finishing early ends the lesson as it makes the card, and after the last answer nothing can be picked or finished early.

### What a card finds

- The curve has a dot for each band that was asked about, in order. The score of a dot or a ring counts just the answers at its gaps.
- A percentage is within one point of its score, and is 100 only if nothing was missed.
- A feature has faded at the first band where its score is under 75%, and stays under as each longer band is counted in. So one that you never missed hasn't faded, and one that's under 75% in all, or in the longest band, has.
- Whether a fade is clear depends on just that feature's answers, in that band and all longer ones together. It takes at least two misses and a score under 75%.
- A feature is picked out as the first to fade just when its fade is clear, and no other feature faded earlier.

### The gradebook and files

- The gradebook lists each card once, newest first. Cards with the same time and answers are one card.
- **Adding a lesson's card to the gradebook always keeps it,** with the newest 49 of the others, even if all of those are dated later. Adding a tab's unsaved cards makes up no card, and brings none back.
- **A pool has exactly the answers of the cards that it's given.** "All N lessons" has the open card once, and all the others in the gradebook.
- The two halves of the gradebook's trend are the same size, and leave out only the middle card of an odd number.
- Removing takes out just the cards that it's given.
- **Merging a file's cards with yours never counts a lesson twice or alters a card.** It keeps the newest 50 of both sets. Its figures for new, already here and left out are exact. It only goes ahead if your cards are still those that it was worked out from, and then costs you just as many as was worked out.
- A file's card is only accepted if it has a lesson's shape, and the check for that passes just these cards. There are 12, 24 or 36 answers in the order of their slides, with bands and features balanced as above. No specimen is tested twice, each gap reaches back to a study slide of its own, and there are no more study slides than the collection has families.
- Only an answer, or finishing early, adds a lesson's card. Erasing, removing and bringing in a file each take a yes in a dialog.

The proofs about dialogs, and about which steps make a card, rely on Stet's experimental model of pages.

## What's only tested

Nothing in this section is proved. `stet test` checks it on examples and on simulated players. It also checks that the page hands each proved rule the right count, list, card or file, that it shows the figures that they work out, and that it saves each card once.

### Lessons

- The scheduler finishes. It's tried on about 4,800 questions for each length, for a newcomer, with families met before, and through the whole collection.
  - The bands' questions come within one slide of each other, on average. Over a longer lesson's first 12 questions that's three slides, and over its first 24 it's one and a half.
  - No slide or lull is a safe bet for a question. After the first four questions, a lull of up to five slides leaves the chance of one between 30% and 50%.
  - The answer is as often on either side. None of seven clues, such as the last answers' sides or the look of the left specimen, gets a guesser to 55%.
- Each picture is its specimen's drawing, and cousins are drawn and described differently in the right feature. The tests compare paths and paints, and read the style sheet, but see no pixels.
- Nothing else on the screen gives away an open question's answer.
- A pause hides the slide and stops its clock, and hiding the tab pauses.
- The pause says how many answers an early card would have, and whether any would be left off. Until there are 12, "Finish early" is disabled, and the pause says how many more it takes. An early card is an ordinary one, dated when you finish.
- A lesson that's left or reloaded before its last answer gets no card, even if it could have finished early. The browser asks before the page goes, just when that would lose answers.

### The count and the list

- Each specimen that's pictured, on a slide or on a card, is counted and has its family put on the list, whether or not you finish the lesson. A cousin is counted as soon as its specimen is studied. Reloading changes neither record, and nor does erasing or removing cards.
- **The collection lasts for about 95 lessons of 12 questions, 54 of 24, or 37 of 36.** When too little is left for the lesson that you chose, you're told before its first slide. If you carry on, the count starts afresh, and specimens may return. If you don't, a shorter lesson may still fit.
- Tabs share both records. If one uses up what another was going to teach, that lesson stops to tell you, even partway through.

### What a card says

- A fade is clear if its 95% Wilson interval lies wholly under 75%. That arithmetic is compared with the textbook's for every score that a pool can have. Features that fade in the same band are all named, unless only some of them are clear.
- The card says that the curve fell or rose only if its first and last bars are apart. If it fell but no feature faded, the card says that each still scored 75% or more at gaps of 14–29, in place of "Nothing faded".
- The bars, a dot's place within its band, the check for tiredness and the card's other sentences are compared with known answers. The keyboard can bring up whatever a chart's tooltips say.
- The pause and the gradebook fit a 390 px phone, where a row of "Every question" takes at most 150 px. The wordiest takes 130 px in Liberation Serif, so another font has room for one more line.

### The gradebook

- The first screen shows your newest six cards, and any card opens from the gradebook.
- The gradebook's chart has a dot and a bar for each card, oldest first. From four cards on, a sentence compares all the answers on the older half with those on the newer half, by the curve's rule.
- "Pool these" needs two or more ticked cards. It and "Remove these" take just those that are ticked, and ticks last until you leave the screen.
- "Erase them", on the first screen, erases every card, including this tab's unsaved ones and anything damaged. Its question says how many cards that is, and you're asked again if another tab has added one meanwhile.

### Files

- "Save to a file" downloads your readable cards, the count and the list. Every real lesson's card, whole or early, has a lesson's shape, and reads the same in another browser.
- "Bring in a file" first says how many of its cards are new, already here and unreadable, how many of the oldest won't fit, and how many of those are yours, if any are. In a tie for the last place, yours stays. You're asked again if another tab has changed your cards meanwhile.
- The file's count is added even if no card is new, so the collection may run out sooner. If that count can't be read, the dialog says that specimens may return.
- A file with nothing readable, or of over 2 MB (2,000,000 bytes), is refused with the reason.

### Damage

- A damaged card costs no other, even if what's saved, or a file, is no longer JSON. The first screen and the gradebook say that a saved one couldn't be read until the cards are next saved, which drops it for good.
- If the count or the list is damaged, the first screen says that what you've seen may return, and that record starts again from nothing. A damaged count is left out of a file, so that the other browser says so too.

### Full storage, and two tabs

- Each save starts from what's in the browser at that moment, so what another tab has added or removed stands.
- **A card that can't be saved says so on its report,** for as long as that's true. Its tab still lists it, and "Save to a file" includes it. Once there's room, it's saved with that tab's next card, or when you remove cards or bring in a file there.
- Specimens and families that can't be saved are still avoided in their tab, which tries each second to add them to what's saved. The count takes under 1 KB and never grows, so once it's been saved there's room for it.
- If the browser won't save a file's cards, the page says so and keeps the old ones, and the count still gains the file's. If it won't save the count, the page says that too, and no card comes in.
- Erasing and counting afresh work however full storage is. If the browser won't save a removal, nothing is removed, and the gradebook says so.

## Limits

### What a card can tell you

- This is a game, and not a calibrated test. One lesson has few questions, and nobody has measured whether the three kinds of cousin are equally hard to tell apart.
- A clear fade can still be chance. A simulated player who gets 85% at every gap has a feature named outright on about 7% of 24-question cards, and on under 1% of pools of five. One who gets 90%, but tires and guesses through the last third, has one named on about 10% and 7%.
- When all three features fade alike, one is named alone on about 30% of cards, and on half of pools of 20.
- "Started out weak" can rest on one slip at gaps of 0–1.
- The owl's comment goes by the percentage alone, however many answers there are.
- In half of lessons, the first long gap asks about slide 1 or 2.
- The first gap of 14 or more has to come late. A whole lesson makes up for that, since its fourth question from the end always has such a gap. An early card doesn't, so on average its longest gaps come some two slides later than its shortest if it has 12 answers, and about one if it has 24.

### When a specimen can return

- Lessons from before there was a count aren't in it, apart from what you've since looked at on their cards.
- Two browsers may have taught the same specimen before they were merged, so it can be on two cards.
- A specimen that you've studied isn't withdrawn if, before its question, another tab shows it or its cousin on a card that's older than the count, or starts the count afresh.
- The warning of a damaged count ends once a specimen is counted, and a file that's saved after that doesn't pass it on.

### Files and saving

- A file that's cut short can't say how many cards it has lost, so the dialog counts only those that left a trace.
- Two files joined into one bring only the second's count.
- An old file brings back cards that you've since removed or erased, and a count that was spent before you started afresh.
- A lesson's card is only sure of its place in a full gradebook until more cards are added. After that it goes by its date, like any other.
- What's read back from the browser is checked at run time only for its form, such as gaps from 0 to 29 and at most 180 families. A saved card isn't checked for a lesson's shape.
- What's unsaved is only in its own tab, and is lost if that's reloaded or closed first. Until it's saved, another tab may picture those specimens. Erasing or counting afresh in another tab doesn't reach it, so it's still added afterward.
- Unsaved cards are saved together or not at all, even if there's room for one of them.
- A card that an unsaved one pushes out of the gradebook's 50 isn't gone until the next card is saved. So "Erase them" and files count it, and can have more than 50. A removal doesn't save the unsaved cards if they would make more than 50.
- A background tab may be slow to try saving again, since browsers hold back its timers by up to a minute, and a frozen one waits until it wakes.
- If two tabs save or turn a slide within a few milliseconds of each other, one may miss what the other did, or save over it, since a browser has no lock for this. That can lose a card or a counted specimen without a word, or undo a removal, an erasure or a fresh count.
- A browser that's killed can lose its last minute of saves, cards included.

### Browsers

- Stet's pages are experimental, and this one has only been tried in Chromium.
- Chromium does save a removal when its storage is really full. That was only tried by hand, since the tests' full storage refuses every save.
- A specimen's description isn't announced to a screen reader.
- Text at 150% pushes "Pause" off the edge of a 390 px phone.

## The code

    stet prove      # proves the rules
    stet test       # runs the tests, seven of which need Chromium
    stet release    # writes the site to site/dist

It's all in site/src.

| Where | What it has |
|-|-|
| `rules/` | The proved rules. Most of a lesson's are claims on the types in `lesson.stet` and `sitting.stet`. |
| `art/`, `words/`, `views/` | The specimens' drawings, their names and the owl's sentences, and the screens. |
| `school.stet` | The lesson that's under way. |
| `screen.stet` | Which screen the player has chosen. |
| `archive.stet` | The cards, the count and the list, each of which is kept through `record.stet`. |
| `testing/` | What the page's tests share. Sample values are in `rules/samples.tests`. |

A file's tests are beside it. Three subjects cross several files, and have `collection.tests`, `finishing_early.tests` and `full_storage.tests`. In the last, two tabs take random steps as storage fills and empties, and are compared with plain models.

The tests have two simulated players. The pupil sits whole lessons knowing only the drawings and words that were on the screen, and counts each gap for itself, so that the report card can be compared with its notes. The regular never forgets a picture. It takes 20 lessons in one browser, and 10 more in another that has been given the first one's file.

The page uses Stet's look, data table, dialogs, tabs, tooltips, shortcuts, icons and the file button from uploads. It leaves out toasts, since feedback has to come and go with its slide, and word of a file has to stay until the next one is chosen. Nothing is sent anywhere, so it has no use for the queue of uploads. Stet has no part for charts here, so those are plain SVG.
