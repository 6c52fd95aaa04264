# Reviews

## January 9, 2027, at 22ff102

I read all of the code, and tried the page in Chromium and in the simulated browser: full days, split jobs,
corrections, a visit entered twice, former customers, odd spellings, numbers on an English
and a French device, two tabs with full storage, erasing and then Undo or a restore, and random presses. I also
tried 1,500 customers with 30,000 visits, a tank with 1,000 partial emptyings, and histories built from known
rates, where "Own history" was at most 6 days late. I found no lost data, no panic and no overfull load.
I didn't try it offline or on a real phone.

Each case starts from `diary_book` in `site/src/books.tests`, on March 1, 2027. Big holds 8,000 L, and has 20 m
of hose and 1 trip. Small holds 4,000 L, and has 40 m and 2 trips. Awa and Binta are in Yoff, and Cheikh, in
Pikine, needs 40 m. Their tanks hold 3,000 L each.

### Bugs

**1. A job is told that the trucks have no trips left while its truck stands idle, and that day is then suggested.**
- Input: give Small 1 trip. Book Awa, Cheikh and then Binta for March 2. In the Diary, press Cheikh's "Move or
  cancel", take the suggested day, and save.
- Right answer: Cheikh goes on Small, which is free and can take him whole. README.md called it proved that "a job
  isn't turned away while a truck that could take it whole has a trip left". Even if he has to stay out, since a
  plan needn't be the best, the reason has to be true, and a suggested day has to have room.
- What it did: Cheikh is under "No room", with "The working trucks that reach it have too few trips left", above
  "Small 0 of 1 trip". His form says both "Suggested: Tue, Mar 2" and "There's no room that day", and saving
  leaves him out. Canceling and booking him for the same day puts him on Small. With the three booked for today,
  he's left out for the same false reason.

**2. The filter in Customers splits one neighborhood in two, and so hides some of its customers.**
- Input: Awa and Binta are in "Medina". Correct Awa's to "Médina". In Customers, filter by "Médina".
- Right answer: Awa and Binta. README.md says that accents make no difference to which neighborhood a name
  means, and Calls has both in one round.
- What it did: the filter offers "Medina 1" and "Médina 1", and "Médina" shows Awa alone.

### Gaps for the owner to decide

README.md allows each of these. I saw each one, and they're listed worst first.

1. **One slow fill can take every similar household off Calls.** Redate Awa's last emptying to March 1, 2025, and
   record 3,000 L today, left empty. Cheikh goes from "Full in 2 days" to "Full around Oct 16, 2028", Binta leaves
   the list too, and Calls says "Nobody to call". They borrow 4 L a dry day from Awa, whose own page uses 17.
   README.md warns of a missed emptying in a tank's only fill, but not that it spreads. A new book is most at risk.
2. **A job's first trip marks all its trips done.** Book Fatou's 14,000 L for today, and record Big's 8,000 L, not
   empty. The sheet for Small's driver says "Fatou · Done" on both of the loads that he hasn't made. She isn't on
   Calls, and is next full in October.
3. **A day's trips may add up to more than the tank holds.** Redate Awa's last emptying to June 1, 2026, and enter
   today's partial emptying of 2,000 L twice. That's 4,000 L from a tank of 3,000, with no warning, and her date
   goes from May 7 to May 30.
4. **A missed emptying can pass for a slow rainy season.** README.md's example gives 40 L a dry day and 20 a wet
   one, as "Own history", with no warning. The call would be late in the rains.
5. **Writing down an old visit can silently cancel a fresh booking.** Awa's March 4 booking is missed. On June 29,
   move it to July 1, and then record that she was emptied on March 5. July 1 leaves the Diary without a word,
   though she's full again. She does go back on Calls.
6. **Correcting a waiting tank can move a done job, and give back its trip.** Book Awa and Binta for today, record
   Awa's visit by Big, and change Binta's size to 5,500 L. Awa is now "Done" on Small, and Binta gets Big's only
   trip, which it has made.
7. **A former customer's booking keeps its room.** Book Awa, Binta and Demba for March 4, mark Demba, and book
   Cheikh for that day. Cheikh has no room, while Small makes two trips to Demba. This is an open question.
8. **A load that isn't started can be in two neighborhoods,** though the ticket allows only started ones. Keep only
   Big, with Awa, Binta and Emma at 2,000 L in Yoff, booked on February 26 for today. Record a visit to Awa, move
   Emma to Ngor, and record that Awa was left empty yesterday. Binta and Emma still share a load. This is the
   other open question.

### What's called proved

In a copy, I made these four slips at once, and `stet prove` still passed all 210 claims: a day's plan takes
earlier days' bookings too, a truck's sheet leaves out its shared loads, a fresh plan turns away every tank over
5,000 L, and a moved booking forgets when it was first made. README.md now says that those are only tested.
