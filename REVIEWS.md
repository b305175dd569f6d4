# Reviews

## 2027-01-09, at a6ee5e3

I drove the built page in Chromium, with its clock sped up.

- **Lessons.** One player took 40 lessons of 36, eight of them finished early, until the collection ran out. Its 1,330 questions were checked against what had been on the screen. No specimen returned, no cousin had been shown, and each card had the right gaps, picks, score and size.
- **Controls.** Double clicks and taps, held keys, clicks outside the pause, phones of 320 and 390 px and one on its side, and a collection that runs out partway through a lesson.
- **Files.** Cut short, doubled, nested, indented, with a byte order mark, in UTF-16, with odd dates, with 490 cards, and nearly 2 MB of junk. The slowest took about 4 seconds.
- **Storage.** Really full, blocked and damaged, in one tab and in two. The three bugs are all here.

### Bugs

Each begins with a tab, A, whose save has failed once. To fill the storage, I put the longest text that would fit under another key of localStorage. To make room, I deleted that key.

**1. Later cards are lost without a word, though there's room for them.**

- Input: With three cards saved, fill the storage, and finish a lesson in A. Dismiss "Your changes couldn't be saved on this device", and make room. In a tab B, finish a lesson or remove a card. Finish two more lessons in A, and reload.
- Right: Those two cards are saved. README.md says that a lesson that you finish is always kept, and storage is no longer full. Without the step in B, they are saved, and so is the first.
- Seen: A lists them and offers "All 6 lessons", with no notice. None of A's three cards was saved, and after the reload they're gone. Until then A also lists a card that B removed, leaves B's new card out of "Save to a file", and won't bring in a file, saying that storage may be full.

**2. "Erase them" erases more cards than it says, including some that it never listed.**

- Input: With three cards saved, fill the storage, and finish a lesson in A. Make room, and finish two lessons in B. In A, choose "Erase them", and agree.
- Right: The question counts B's two cards, or A asks again. The ticket and README.md both say that it tells you how many will go.
- Seen: A asks "Erase all 4 of your report cards?", once. It erases all five saved cards and its own unsaved one.

**3. A cousin has already been shown.**

- Input: In a browser with nothing saved, fill the storage, and finish a lesson in A. Make room, finish three lessons of 36 in B, and close it. Take a lesson of 36 in A.
- Right: It pictures nothing that B did, since SPEC.md says that a cousin has never been shown, and B's count was saved. README.md's limit is only that other tabs don't know what A showed.
- Seen: Three of its cousins, and seven of the specimens that it taught, had been on B's slides. There was no warning. The numbers will vary by chance.

### For the owner to decide

I tried each of these. Most are gaps that README.md names.

- **Finishing early leaves off up to 11 answers.** With 23 given, the card had 12, and the pause said so. A lesson of 12 can't finish early at all.
- **Tiredness can be blamed on a feature.** I simulated 2,000 cards of a player who forgets nothing, but slides evenly from 100% to 50% as the lesson goes on. A feature was named outright, as faded or as weak from the start, on 28% of cards of 12 and 20% of cards of 24. README.md's 10% is for a player who tires less. The main curve stayed nearly flat, and fell 3 points on early cards of 12.
- **Full storage is announced once.** In a single tab, after I dismissed the notice for one unsaved card, two more were listed with no notice, and were gone after a reload.
- **The warning about a damaged count doesn't last.** Opening one card ends it. A file that I saved next had 24 of the 239 specimens that had been shown, and the other browser didn't say that any might return. README.md says that it does, which holds only until something is pictured.
- **A file from a clock that's ahead can crowd out your own cards.** With 50 cards dated next year, each lesson that I finished dropped the one before it, without a word.
- **A file that's cut between two cards looks whole.** One of three cards came in, as "1 new, 0 already here and 0 unreadable".
- **Two files joined into one bring both sets of cards, but only the second's count.** The dialog doesn't say that specimens may return.
- **A file whose count is spent uses up the collection here.** The next lesson could only begin by counting afresh, which forgets this browser's own count too.
