# Reviews

## 2027-01-09, of 7877bd4

One small bug was found, in the layout. None was found in the rules, the money or what's saved.

### What was tried

All of it was on the built page in Chromium, and none on a real phone or with a screen reader.

- 63 evenings and 70 serials were played at random, 2,264 beats in all, of which 120 brought a toss. They drew on 60 crowds, all three tales and widths from 320 to 1280, with reloads along the way. Each was compared with a model written for this review: the moves' buttons, the ring, the hat, the reasons for leaving, each gift, the number coming back and the records. Nothing differed, and nothing overflowed.
- Double clicks or taps on Open, Resolve, Take a bow, End it and Begin night, and Enter twice on Take a bow.
- Two tabs, a frozen tab, a page brought back by Back, storage that fills or is cleared during a serial, and negative, huge and senseless crowd numbers.
- Every card and story at one serial's end, and the ending in some twenty sizes of window.

### Bugs

1. **On an upright tablet, or in a small window, the names at a serial's end can't be read.**
   - Input: at 834 by 1194 with a touch screen, as on an 11-inch iPad, visit `/?crowd=7` and tell it as a serial. Open the bell and the lighthouse, and bow. Begin nights 2 and 3, and bow at once on each.
   - Right answer: names that can be read, as they can at 320 by 568 and at 1024 by 768. The caption says to tap a lit window, and the serial's ticket asked for readable names even on a phone.
   - What it did: the picture is 471 by 172 pixels and the names are about 4 pixels high, while the lower two fifths of the screen are empty. In a window of 900 by 600 the picture is 121 pixels high and the names about 3, though at 900 by 480 it's 600 high. The stories can still be reached through The crowd.

### For the owner to decide

README.md names or allows each of these, and each was seen.

- **Someone who has paid tosses nothing,** though the ticket says "whoever". With crowd 7, open the bell, resolve it, pass the hat, open the lighthouse and resolve it. The caption says "3 people had their answer and left. 2p was tossed into the hat.", and not that Hobbs and Little Mo had already paid. This follows the brief's "at most once".
- **A tab's evening can be lost without a question.** Play two beats at `/?crowd=7`, visit `/?crowd=8`, and press Back. The evening shows as it was left, but a reload then starts it again from 16 beats. An unfinished evening that's waiting behind a serial is lost too, on "Try this crowd for one evening" at the serial's end.
- **An ending can show more than the best hat.** An evening saved before coins were tossed (crowd 7: open the bell, recap it twice, resolve it and bow) reopens with 12p beside "Your best hat: 8p".
- **Of two tabs that move in a serial at the same instant, one loses its move,** and isn't told. That happened in six tries of six, made by a timer, and the tabs then agreed. One player could hardly do it.
