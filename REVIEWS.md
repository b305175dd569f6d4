# Reviews

## 2027-01-09, at a6ee5e3

I drove the built page in Chromium, with its clock sped up.

- **Lessons.** One player took 40 lessons of 36, eight of them finished early, until the collection ran out. Its 1,330 questions were checked against what had been on the screen. No specimen returned, no cousin had been shown, and each card had the right gaps, picks, score and size.
- **Controls.** Double clicks and taps, held keys, clicks outside the pause, phones of 320 and 390 px and one on its side, and a collection that runs out partway through a lesson.
- **Files.** Cut short, doubled, nested, indented, with a byte order mark, in UTF-16, with odd dates, with 490 cards, and nearly 2 MB of junk. The slowest took about 4 seconds.
- **Storage.** Really full, blocked and damaged, in one tab and in two. The three bugs are all here.

### Bugs

Each begins with a tab, A, whose save has failed once. To fill the storage, I put the longest text that would fit under another key of localStorage. To make room, I deleted that key.

**1. Later cards are lost without a word, though there's room for them.**

- Input: With three cards saved, fill the storage, and finish a lesson in A. Dismiss "Your changes couldn't be saved on this device", and make room. In a tab B, finish a lesson or remove a card. Finish two more lessons in A, and reload.
- Right: Those two cards are saved. README.md says that a lesson that you finish is always kept, and storage is no longer full. Without the step in B, they are saved, and so is the first.
- Seen: A lists them and offers "All 6 lessons", with no notice. None of A's three cards was saved, and after the reload they're gone. Until then A also lists a card that B removed, leaves B's new card out of "Save to a file", and won't bring in a file, saying that storage may be full.

**2. "Erase them" erases more cards than it says, including some that it never listed.**

- Input: With three cards saved, fill the storage, and finish a lesson in A. Make room, and finish two lessons in B. In A, choose "Erase them", and agree.
- Right: The question counts B's two cards, or A asks again. The ticket and README.md both say that it tells you how many will go.
- Seen: A asks "Erase all 4 of your report cards?", once. It erases all five saved cards and its own unsaved one.

**3. A cousin has already been shown.**

- Input: In a browser with nothing saved, fill the storage, and finish a lesson in A. Make room, finish three lessons of 36 in B, and close it. Take a lesson of 36 in A.
- Right: It pictures nothing that B did, since SPEC.md says that a cousin has never been shown, and B's count was saved. README.md's limit is only that other tabs don't know what A showed.
- Seen: Three of its cousins, and seven of the specimens that it taught, had been on B's slides. There was no warning. The numbers will vary by chance.

### For the owner to decide

I tried each of these. Most are gaps that README.md names.

- **Finishing early leaves off up to 11 answers.** With 23 given, the card had 12, and the pause said so. A lesson of 12 can't finish early at all.
- **Tiredness can be blamed on a feature.** I simulated 2,000 cards of a player who forgets nothing, but slides evenly from 100% to 50% as the lesson goes on. A feature was named outright, as faded or as weak from the start, on 28% of cards of 12 and 20% of cards of 24. README.md's 10% is for a player who tires less. The main curve stayed nearly flat, and fell 3 points on early cards of 12.
- **Full storage is announced once.** In a single tab, after I dismissed the notice for one unsaved card, two more were listed with no notice, and were gone after a reload.
- **The warning about a damaged count doesn't last.** Opening one card ends it. A file that I saved next had 24 of the 239 specimens that had been shown, and the other browser didn't say that any might return. README.md says that it does, which holds only until something is pictured.
- **A file from a clock that's ahead can crowd out your own cards.** With 50 cards dated next year, each lesson that I finished dropped the one before it, without a word.
- **A file that's cut between two cards looks whole.** One of three cards came in, as "1 new, 0 already here and 0 unreadable".
- **Two files joined into one bring both sets of cards, but only the second's count.** The dialog doesn't say that specimens may return.
- **A file whose count is spent uses up the collection here.** The next lesson could only begin by counting afresh, which forgets this browser's own count too.

## 2027-01-09, at 74c4df5

This is a second look, at what the review above didn't try. The code is the same, so its three bugs stand. I drove the built page in Chromium.

- **Drawings.** I compared the pixels of all 6,480 pairs of cousins, at 150 px, and looked at the closest for each form and feature. All can be told apart.
- **The real clock.** A lesson of 36 took five and a half minutes. A specimen stayed for 3.0 to 3.1 seconds, or up to 3.5 on a processor six times slower. There, no screen of a full gradebook took over 1.5 seconds.
- **Tables and files.** Sorting and paging "Every question", ticking by Shift or all at once while another tab adds or erases cards, the same file twice, and bringing back removed cards.
- **The browser.** Going away and Back partway through a lesson, a frozen tab, cleared storage, a clock that jumps a day, seven locales and time zones, keys after clicks, high contrast, zoom and large text.
- **Getting rid of damage,** with plenty of room and one tab. Both bugs are here. They're small, and lose nothing.

### Bugs

To damage a card, I changed its first `"gap"` to 99 under the key `gradebook` of localStorage, and reloaded.

**1. "Erase them" erases nothing if no card can be read, though it seems to.**

- Input: Finish one lesson, and damage its card. Choose "Erase them", agree to "Erase what couldn't be read of your report cards?", and reload.
- Right: The damaged card is gone, and so is the notice about it. That's all that the question offers.
- Seen: The notice goes, but the saved text is unchanged. After the reload "Something that was saved couldn't be read" is back, however often it's erased. The same happens if the text is empty, is junk, or is cut short within its first card. Finishing another lesson does end it.

**2. A file with no new cards doesn't drop a damaged one, though its dialog says that it will.**

- Input: Save six cards, and damage one. Bring in a file of the other five, agree, and reload.
- Right: The damaged card and its notice are gone. The dialog said "What couldn't be read of your own cards will be dropped."
- Seen: The page says "The file has been brought in", and the notice goes. The saved text is unchanged, and after the reload the notice is back. With one new card in the file, it works.

### For the owner to decide

The first four come from simulated players, with 1,000 cards or pools for each figure, using the page's own scheduler and sentences. All four follow README.md's rules. Scores are for the four bands, shortest first.

- **One feature is often named as the first to fade when all three fade alike, and pooling doesn't cure it.** For a player who gets 90%, 80%, 70% and 60% on every feature, just one was named outright on 31% of cards of 24, 32% of pools of five, and 49% of pools of 20. The card checks that a fade is clear, but not that it came before the others.
- **"Started out weak, even at gaps of 0–1" can rest on one slip there.** It was said outright on 16% of cards of 36, for a player who gets 90% on color at those gaps, and 50% only at longer ones.
- **A report can say both that accuracy "fell" and that "Nothing faded".** That was so on 20% of pools of five, and 58% of pools of 20, for a player who gets 100%, 95%, 88% and 80%.
- **The first long gap favors the opening slides.** In half of all lessons it asks about slide 1 or 2, which people tend to remember best. That's one of only three long gaps on a card of 12.
- **"Erase them" can leave a copy.** With one of six cards damaged, it emptied the list, but all six stayed in localStorage under `gradebook.replaced`. Nothing on the page removes that.
- **With 50 cards, "Erase them" doesn't ask again** when another tab finishes a lesson meanwhile, since there are still 50. The new card is erased too.
- **A card can be lost in the two ways that README.md gives for the count.** One was gone after I killed the browser 3 seconds after the last answer, though not after 15. Two tabs that finished early at the same instant kept one card between them, 8 times out of 8. At 20 ms apart they kept both.
- **"A coin might have done as well" ignores the number of answers.** It's said of a pool with 1,026 of 1,800, which a coin would all but never get.
- **A specimen's description isn't announced to a screen reader.** The live text has only "Observe this beetle" and the teacher's aside, and 8 of 61 study slides didn't change it. I read the markup, and used no screen reader.
- **Large text crowds a 390 px phone.** At 150%, "Pause" runs off the edge. At 200% it's nearly all off, and the pair covers part of what the teacher says.
