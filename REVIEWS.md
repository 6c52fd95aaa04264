# Reviews

Bugs 1 and 3 and gaps 1, 2 and 9 have since been fixed. Gaps 7 and 8 are now rules in README.md.

## January 9, 2027, at 22ff102

I read all of the code, and tried the page in Chromium and in the simulated browser: full days, split jobs,
corrections, a visit entered twice, former customers, odd spellings, numbers on an English
and a French device, two tabs with full storage, erasing and then Undo or a restore, and random presses. I also
tried 1,500 customers with 30,000 visits, a tank with 1,000 partial emptyings, and histories built from known
rates, where "Own history" was at most 6 days late. I found no lost data, no panic and no overfull load.
I didn't try it offline or on a real phone.

Each case starts from `diary_book` in `site/src/books.tests`, on March 1, 2027. Big holds 8,000 L, and has 20 m
of hose and 1 trip. Small holds 4,000 L, and has 40 m and 2 trips. Awa and Binta are in Yoff, and Cheikh, in
Pikine, needs 40 m. Their tanks hold 3,000 L each.

### Bugs

**1. A job is told that the trucks have no trips left while its truck stands idle, and that day is then suggested.**
- Input: give Small 1 trip. Book Awa, Cheikh and then Binta for March 2. In the Diary, press Cheikh's "Move or
  cancel", take the suggested day, and save.
- Right answer: Cheikh goes on Small, which is free and can take him whole. README.md called it proved that "a job
  isn't turned away while a truck that could take it whole has a trip left". Even if he has to stay out, since a
  plan needn't be the best, the reason has to be true, and a suggested day has to have room.
- What it did: Cheikh is under "No room", with "The working trucks that reach it have too few trips left", above
  "Small 0 of 1 trip". His form says both "Suggested: Tue, Mar 2" and "There's no room that day", and saving
  leaves him out. Canceling and booking him for the same day puts him on Small. With the three booked for today,
  he's left out for the same false reason.

**2. The filter in Customers splits one neighborhood in two, and so hides some of its customers.**
- Input: Awa and Binta are in "Medina". Correct Awa's to "Médina". In Customers, filter by "Médina".
- Right answer: Awa and Binta. README.md says that accents make no difference to which neighborhood a name
  means, and Calls has both in one round.
- What it did: the filter offers "Medina 1" and "Médina 1", and "Médina" shows Awa alone.

### Gaps for the owner to decide

README.md allows each of these. I saw each one, and they're listed worst first.

1. **One slow fill can take every similar household off Calls.** Redate Awa's last emptying to March 1, 2025, and
   record 3,000 L today, left empty. Cheikh goes from "Full in 2 days" to "Full around Oct 16, 2028", Binta leaves
   the list too, and Calls says "Nobody to call". They borrow 4 L a dry day from Awa, whose own page uses 17.
   README.md warns of a missed emptying in a tank's only fill, but not that it spreads. A new book is most at risk.
2. **A job's first trip marks all its trips done.** Book Fatou's 14,000 L for today, and record Big's 8,000 L, not
   empty. The sheet for Small's driver says "Fatou · Done" on both of the loads that he hasn't made. She isn't on
   Calls, and is next full in October.
3. **A day's trips may add up to more than the tank holds.** Redate Awa's last emptying to June 1, 2026, and enter
   today's partial emptying of 2,000 L twice. That's 4,000 L from a tank of 3,000, with no warning, and her date
   goes from May 7 to May 30.
4. **A missed emptying can pass for a slow rainy season.** README.md's example gives 40 L a dry day and 20 a wet
   one, as "Own history", with no warning. The call would be late in the rains.
5. **Writing down an old visit can silently cancel a fresh booking.** Awa's March 4 booking is missed. On June 29,
   move it to July 1, and then record that she was emptied on March 5. July 1 leaves the Diary without a word,
   though she's full again. She does go back on Calls.
6. **Correcting a waiting tank can move a done job, and give back its trip.** Book Awa and Binta for today, record
   Awa's visit by Big, and change Binta's size to 5,500 L. Awa is now "Done" on Small, and Binta gets Big's only
   trip, which it has made.
7. **A former customer's booking keeps its room.** Book Awa, Binta and Demba for March 4, mark Demba, and book
   Cheikh for that day. Cheikh has no room, while Small makes two trips to Demba. This is an open question.
8. **A load that isn't started can be in two neighborhoods,** though the ticket allows only started ones. Keep only
   Big, with Awa, Binta and Emma at 2,000 L in Yoff, booked on February 26 for today. Record a visit to Awa, move
   Emma to Ngor, and record that Awa was left empty yesterday. Binta and Emma still share a load. This is the
   other open question.

### What's called proved

In a copy, I made these four slips at once, and `stet prove` still passed all 210 claims: a day's plan takes
earlier days' bookings too, a truck's sheet leaves out its shared loads, a fresh plan turns away every tank over
5,000 L, and a moved booking forgets when it was first made. README.md now says that those are only tested.

## January 9, 2027, at 243af31

A second review of the same code, which looks where the first didn't. I tried the released site in Chromium, at a
desktop's size and as a phone with touch:
- opening each screen with no server, killing the browser just after a save, midnight, and other time zones
- double taps, Back with a form or a question open, half-typed dates, and pasted phone numbers and links
- a backup that's cut short, doubled or opened twice, and 1,500 tanks all due in one neighborhood
- tanks that flood in the rains, rebuilt tanks, households that grow, and visits by a rival

I found no lost history, no panic and no overfull load. I didn't try a real phone, and didn't check the first
review's findings again. Each case starts from `diary_book` on March 1, 2027, as above.

### Bugs

**3. A tank that floods in the rains has its dry fills thrown out, and gets several times its true dry rate.**
- Input: Awa's tank takes exactly 30 L a dry day and 300 a wet one. In place of her visit, record that she was left
  empty on March 23, 2026. Then record 3,000 L, left empty, on July 1, on every tenth day through October 29, and on
  January 10. No emptying is missing.
- Right answer: about 30 L a dry day and 300 a wet one, as "Own history", so she's half full and due on April 20.
  All 14 fills fit those rates exactly. SPEC.md asks for each season's rate, and README.md puts no limit on how far
  they can differ.
- What it did: 200 L a dry day, and "Likely full since Jan 25". Her page says that her history "is thin, with 12
  fills", and that an emptying may have been missed in both of her dry fills. Binta and Cheikh borrow the 200, and
  are "Likely full" since December. In longer histories from 30 L a dry day, a wet rate of 150 gave a dry rate of 31,
  180 gave 35, and 240 gave 47.

**4. A tank that's rebuilt smaller can be said to fill in a day.**
- Input: for Fatou, record 8,000 L on February 1 and 4,000 L on February 2, neither left empty, and then 2,000 L on
  February 2, left empty. Change her tank's size from 14,000 L to 6,000.
- Right answer: still 30 L a dry day, so 13% full and due around August 4. README.md allows a tank to be made smaller
  than a past visit, and the old tank's 14,000 L show nothing about the rate. The page gives that answer if February
  2's trips are entered as one.
- What it did: 6,000 L a dry day and 9,000 a wet one, for 10 people, as "Partly own history". She's "Likely full
  since Feb 3", and is "Call next". Once someone else's truck has emptied her today, with blank liters, she's "Full
  tomorrow".

**5. "No answer" erases a booking that "Needs a day".** Only a book from before bookings had days can have one.
- Input: redate Binta's last emptying to January 1, and give her tank the older book's
  `"last_call": {"day": "2027-03-01", "answer": "booked"}`. Ring her to ask for a day, and choose "No answer" in her row.
- Right answer: she stays in Yoff's round with "Needs a day". README.md says that "No answer" doesn't cancel a
  booking, and that this kind lasts until a week has passed, a visit is recorded or it's given a day.
- What it did: the booking is gone without a word, and she leaves Calls, since she isn't due until April 11.

**6. On a phone, a long map link in Directions pushes the menu off the customer's page.**
- Input: on a screen of 360 by 700, set Awa's directions to
  `https://www.google.com/maps/place/14.7558333,-17.4686111/@14.7558333,-17.4686111,17z`.
- Right answer: the link wraps, as it does in the Diary. README.md says that the page works on a phone.
- What it did: her page is 684 pixels wide. The bar with Calls, Diary and the rest is out of sight, and the form for
  "Record visit" opens partly off the screen. Shorter links did little or no harm.

### Gaps for the owner to decide

I saw each of these, and they're listed worst first. The first three make calls late, with no warning.

9. **Recording a rival's visit, as Help asks, can make a tank three times slower.** Redate Awa's last emptying to
   January 30, and record 3,000 L today, left empty. She's "Full in 30 days". Add a partial emptying on February 15,
   by someone else's truck with blank liters. Now she's "Full around Jun 9", by the rule of thumb, though at least
   3,000 L came in 30 days.
10. **Noting that one household has grown takes its neighbors off Calls.** Record 3,000 L from Awa on January 25,
    left empty. Binta and Cheikh are both "Likely full". Change Awa's people from 10 to 20. They now borrow 25 L a dry
    day in place of 50, and Calls says "Nobody to call". The book can't tell a change from a correction.
11. **A tank that has sped up for good is called late, above all in the rains.** In place of Awa's visit, record
    3,000 L, left empty, on September 15 and November 30, 2025, on March 10, June 18, August 28, November 3 and
    December 3, 2026, and on January 2 and February 1. Her last three fills took 30 days each, at 100 L a day. "Own
    history" gives 83 L a dry day and 42 a wet one, and changing her people to 20 makes no difference.
12. **A job that a rival did uses up your truck's trip.** Book Demba, Emma, Cheikh and Awa for today, and record that
    someone else's truck emptied Demba. Big shows "1 of 1 trip" without having left the yard, and Awa stays under "No
    room". Demba's stop has no "Move or cancel" any more.
13. **The search misses a phone number as a phone shows it.** Awa's is "77 000 00 10", and neither "770000010" nor
    "+221 77 000 00 10" finds her. Also, "77 123 45 67 - 78 123 45 67" is accepted as one number, and dials 18 digits.
14. **A rebuilt tank's older visit can't be redated.** In bug 4, moving February 1's visit to January 31 is refused
    with "This tank only holds 6,000 L".
15. **"Not yet" outlasts a visit that's dated before the call,** though README.md says that recording a visit ends
    it. Cheikh says "Not yet", and you record that he was emptied on February 20. He stays under "Not yet".
