# Reviews

## 2027-01-09, of 7877bd4

One small bug was found, in the layout. None was found in the rules, the money or what's saved.

### What was tried

All of it was on the built page in Chromium, and none on a real phone or with a screen reader.

- 63 evenings and 70 serials were played at random, 2,264 beats in all, of which 120 brought a toss. They drew on 60 crowds, all three tales and widths from 320 to 1280, with reloads along the way. Each was compared with a model written for this review: the moves' buttons, the ring, the hat, the reasons for leaving, each gift, the number coming back and the records. Nothing differed, and nothing overflowed.
- Double clicks or taps on Open, Resolve, Take a bow, End it and Begin night, and Enter twice on Take a bow.
- Two tabs, a frozen tab, a page brought back by Back, storage that fills or is cleared during a serial, and negative, huge and senseless crowd numbers.
- Every card and story at one serial's end, and the ending in some twenty sizes of window.

### Bugs

1. **On an upright tablet, or in a small window, the names at a serial's end can't be read.**
   - Input: at 834 by 1194 with a touch screen, as on an 11-inch iPad, visit `/?crowd=7` and tell it as a serial. Open the bell and the lighthouse, and bow. Begin nights 2 and 3, and bow at once on each.
   - Right answer: names that can be read, as they can at 320 by 568 and at 1024 by 768. The caption says to tap a lit window, and the serial's ticket asked for readable names even on a phone.
   - What it did: the picture is 471 by 172 pixels and the names are about 4 pixels high, while the lower two fifths of the screen are empty. In a window of 900 by 600 the picture is 121 pixels high and the names about 3, though at 900 by 480 it's 600 high. The stories can still be reached through The crowd.

### For the owner to decide

README.md names or allows each of these, and each was seen.

- **Someone who has paid tosses nothing,** though the ticket says "whoever". With crowd 7, open the bell, resolve it, pass the hat, open the lighthouse and resolve it. The caption says "3 people had their answer and left. 2p was tossed into the hat.", and not that Hobbs and Little Mo had already paid. This follows the brief's "at most once".
- **A tab's evening can be lost without a question.** Play two beats at `/?crowd=7`, visit `/?crowd=8`, and press Back. The evening shows as it was left, but a reload then starts it again from 16 beats. An unfinished evening that's waiting behind a serial is lost too, on "Try this crowd for one evening" at the serial's end.
- **An ending can show more than the best hat.** An evening saved before coins were tossed (crowd 7: open the bell, recap it twice, resolve it and bow) reopens with 12p beside "Your best hat: 8p".
- **Of two tabs that move in a serial at the same instant, one loses its move,** and isn't told. That happened in six tries of six, made by a timer, and the tabs then agreed. One player could hardly do it.

## 2027-01-09, of c1374d3

This second review looked where the first didn't. Two small bugs were found, both in what's shown. None was found in the stories, the money or what's saved.

### What was tried

All of it was on the built page in Chromium, and none on a real phone or with a screen reader. "The six beats" are: open the stolen bell, deepen it, open the lighthouse, deepen the bell, recap the bell and resolve it.

- 192 evenings and serials were played at random, in all three tales, and all 8,006 cards were read at their 431 bows. Each story had just the questions, clues and answers of the beats that its card gave. The tally, the total and the number coming back agreed with the cards, and each Count the hat added up.
- The street during play in 23 sizes of window, a larger default font, forced colors and reduced motion. Count the hat was sorted, reopened and tried on six widths of phone.
- Taps on the hat, face, chest and feet of each person in two crowded streets, at 1280 and 390 wide. Each chose the right person. A double tap on a listener, a name or a tab spent no beat, even where the page jumped and put a move under the finger.
- The sidebar and dialogs by keyboard, and the buttons' names and descriptions in the accessibility tree.
- Storage that's blocked outright, two tabs that each finish an evening and share the records, muting, and three minutes left running.

### Bugs

1. **On a phone that's 360 pixels wide or less, Count the hat cuts off the amounts.**
   - Input: at 360 by 740 with a touch screen, visit `/?crowd=7`, play the six beats, bow, and press Count the hat.
   - Right answer: each gift in view, as at 375 wide, with Hobbs at 10 and Dorcas at 6. The ticket says that everything fits a phone, and README.md that it all fits from 320 pixels.
   - What it did: the heading reads "Penc", Hobbs's 10 reads as 1, and the other amounts are blank or slivers. At 320 the whole Pence column is out of view, so the only figures under "51p in the hat" are the beats heard: Hobbs 6, Dorcas 6, Little Mo 6. Swiping the table sideways brings the amounts in.

2. **The front row's bubbles can hide an offer, or the mark "paid", in the row behind.**
   - Input: at 1280 by 800, visit `/?crowd=7` and play the six beats. Open the widow's supper, the crabs and the chest. Point at no move, and let everyone reach their place.
   - Right answer: Lady Ottilie's 1p shows at her feet, as her card has it, so that the offers on the street add up to the 22p on Pass the hat.
   - What it did: two bubbles cover her tag, so she seems to offer nothing, and the street adds up to 21p. In a serial at 390 by 800, play the serial ticket's cases 1 and 2, recap the lighthouse and open the chest. A bubble then covers most of the "paid" of the sailor at the left of the second row, though README.md says that whoever has paid is marked.

### For the owner to decide

Each of these was seen.

- **At a serial's end, Count the hat counts only the last night,** as README.md says, but the dialog names no night. In a serial with crowd 7, play the six beats and bow, and then bow at once on nights 2 and 3. The ending says "50p in all" and "10 paid", and Count the hat says "0p in the hat" and "Nobody gave anything."
- **A finished serial's stories can go without a question.** After Leave the serial at its ending, nothing leads back to them. Starting a serial in another tab also takes away an ending that's being read. README.md keeps only an unfinished serial safe.
- **A story can contradict itself.** After the ticket's case 5, Dorcas says "I never found out, and I shan't sleep", and ends "I didn't much mind what came next". About one story in eight in the random games had both. README.md leaves the sense of the words to the reader.
- **The street is small during play on a phone held sideways.** At 844 by 390, or 900 by 600, it's 181 pixels high, and the offers' type is about 5. This is akin to the first review's bug, which was about the ending.
