# Septic Round

A customer book for a septic truck owner in Dakar. It learns how fast each tank fills, in the wet
season and the dry, and says whom to phone before a tank overflows. It's a web page with no server,
which works on a phone, and with no signal once it has been opened.

It's written in Stet, whose pages are experimental. It has only been tried in Chromium.

## Using it

It opens on a made-up example. Press **Start my own book** when you've seen enough.

1. Add your **trucks**, with each one's capacity and hose.
2. Add your **customers** and their tanks. If they remember when a tank was last emptied, enter that.
3. Work down **Calls**. It's grouped by neighborhood, most urgent first, with the loads that those
   tanks would make. Note each answer, and the next household comes up. **Booked** asks for a day.
4. The **Diary** has each day's loads. Copy a truck's day, and send it to its driver.
5. After each job, **record the visit**: the liters removed, and whether the tank was left empty.
6. When a household leaves for good, press **Mark as former** on its page.

The book is kept in this browser and nowhere else, so download a **backup** now and then. Undo takes
back the last 20 changes, until the page is reloaded or another tab changes the book.

## How it decides

- The rains are July 1 to October 31. The dates are fixed, in `rules/seasons.stet`.
- A *fill* runs from one visit that left a tank empty to the next, and counts every liter pumped in
  between. The two rates are fitted to the last two years' fills, or the last three if that's more.
  They're whole liters a day, rounded so that none of what was measured is lost.
- The wet rate can be from half to ten times the dry one. A tank that floods faster than that gets too high a dry
  rate and too low a wet one, and may have sound dry fills left out.
- An emptying that nobody recorded makes two fills look like one slow one. So the remembered fills are
  first fitted by themselves, and each that gave less than three quarters of what those rates would have
  brought is *left out*, unless more than half would be. That's done once, and no older fill comes back.
  The rest are *counted*, and only they have a part in the tank's rates, its label and what it lends. The
  tank's page gives the dates of each that's left out. This is a guess, and has these limits:
  - It misses a gap in a tank's only fill, gaps in more than half of its fills, and one that makes a fill
    only a little longer. With few fills the gap drags the first fit down, and so is harder to see.
  - A tank may seem slower in the rains, and that isn't questioned, so a gap can pass for a slow season.
    Two dry fills of 100 days, and one of 165 through the rains, are marked "Own history" at 40 liters a
    dry day and 20 a wet one. Likewise, a gap in its only dry fill can pass for flooding in the rains. In all
    of these the call can be late.
  - It can't tell a gap from an overflow or a family that was away, and one fill that's far too fast can
    have sound ones left out. Those mostly make the call early.
- A tank stands on its **own history** once it has three counted fills, with 30 days of each season.
  Until then it borrows from up to three measured tanks of its kind, used by half to twice as many people,
  and from its own neighborhood first. Once it has a fill, neighbors can show how its seasons differ
  and can speed it up, but can't make it slower than it was measured to be.
- If the shares of wet days in a tank's counted fills are all less than ten percentage points apart, the
  fills can't tell the seasons apart. "Own history" then keeps its label and its rates, but the tank's
  page says that the difference between the seasons is assumed.
- With nothing measured to borrow from, it assumes 3 liters a day for each person for a septic tank, 8
  for a sealed tank and 1 for a pit, and half as much again in the rains. These rules of thumb don't come
  from any survey.
- While fewer than three tanks lend to a tank, each rate that it borrows is at least the rule of thumb's, and its
  page says where that stands in. If the lenders are below it in both seasons, they have no part in the rates, and
  a tank whose own visits show nothing is marked "Rule of thumb". Lenders that just equal it still count. This is
  a guess, and has these limits:
  - Households that really are slower are called early, until they have three fills or three lenders.
  - A thin history takes the difference between its seasons from the rates as they're floored. So if only the dry
    rate is raised, that difference is smaller than its lenders', and a call in the rains can be late.
  - A tank that's faster than the rule of thumb can still be called late. So can one with three lenders, if two of
    them are too slow, since there's no floor then.
- A partial emptying is taken to have found the tank full, and leaves its size less the liters removed.
  But if the visit before it was a partial emptying with known liters, at most three days earlier, the
  same job is going on, and its liters come off the level on that day. At least a tenth of the tank is
  left. Blank liters take nothing off the level, which is the tank's size if there's no earlier visit.
- For the level, a day's trips count as one visit, whose liters are those that are known.
- A partial emptying that's wrongly dated in the future finds the tank full, even within a job or with
  blank liters. Otherwise recording today's could lower the level shown by more than it removed.
- The rates are raised as far as it takes to have supplied every partial emptying, and all the known liters
  of a fill that has blank ones. Such a fill still isn't measured, and raised rates aren't lent. They stay raised
  until the tank next completes a fill that counts. One that's left out doesn't end that, which can mean early
  calls. Nor does a day's last trip, so a job that measures no fill can give an earlier date if it's
  entered trip by trip.
- Case, accents, extra spaces and hyphens make no difference to which neighborhood a name means.
- A load counts each tank at its **full size**, so it fits even when an estimate is low. It stays in
  one neighborhood, and goes to the smallest working truck that can take it. A tank that's larger than
  the truck is split over loads. One that no hose reaches is still listed, with a warning.
- "No answer" lasts for the day. "Not yet" lapses after a week, or when a visit is recorded.
- A visit is refused if it's in the future or before 2000, takes fewer than 50 liters or more than the
  tank holds, or leaves the tank empty a second time in a day. It may be more than one truckload. For
  someone else's truck the liters can be left blank, and then that fill isn't measured.
- A tank may be made smaller than a past visit, since it can be rebuilt. So visits that are already in a
  book or a backup get those checks apart from the tank's size. A book with a wrong visit still opens and
  the visit still counts, but every screen warns of the first such visit until it's corrected.
- A wrong visit doesn't stop a backup from being restored, and the dialog names the first one. A damaged
  file is refused.
- If the browser's copy can't be read at all, the example stands in for it. The damaged copy can be
  downloaded from the warning, and from Backup once another book has been started or restored.
- A field for liters takes thousands that are set off by a space, even a no-break one, as in "3 000". It takes
  "3,000" too, unless the device's language has a decimal comma. "3 00" and "30 00" are refused.
- The page is in English. Only the text message to a customer is French.

## Former customers

- "Mark as former" covers all of a customer's tanks, including any added later, and only "Bring back" ends it.
  Their details, tanks and visits can still be changed, and their history still lends to similar households.
- Calls leaves their tanks out of the rounds, the loads, the totals, "Call next", "Not yet" and "No date yet".
  It ends with a folded list of them, which has each customer once, alphabetically, even one with no tank.
- They stay in Customers. There and on their own page they're marked "Former".
- Their tanks can't be booked. Marking cancels no booking, since one that nobody canceled mustn't drop out of
  sight. It stays in the Diary and on their page, and keeps its room, until it's moved or canceled. Calls still
  warns if it has no room, but doesn't offer a call if it's missed.
- Their stops say "Former" wherever the Diary lists them, and in the driver's text. Marking someone who has an
  open booking says that it's still in the Diary.
- Once brought back, they're on Calls by the usual rules, with any answer that hasn't lapsed.
- Older books and backups open with nobody former.

## Bookings and the Diary

- Any tank but a former customer's can be booked, from Calls or from its page, for a day from today to 60
  days ahead. It has one open booking at most, which can be moved or canceled. "Not yet" cancels it, as does
  removing the tank, and "No answer" doesn't. Bookings change no estimate.
- Each truck makes from 1 to 12 trips a day, and 4 until that's changed. A load is one trip.
- **A day's plan** takes its bookings in the order that they were made or moved there, each at its tank's
  full size. Saving a booking with the day that it already has keeps its place.
  - A tank joins the first load in its neighborhood that some truck could take with it, or else starts
    one. That load goes to the smallest working truck with the capacity, the hose and a trip for it.
  - Failing both, it fills the largest working truck that reaches it and has a trip left, and the rest is
    placed likewise. Ties go to the truck that's listed first.
  - A tank that can't be placed whole takes no room. It's listed under "No room" with the reason, and
    Calls warns of it until it's done or missed.
  - A booking frees a trip if it moves a load to another truck. The waiting jobs under "No room" are then offered
    it, in the order of booking, before any later booking is placed. That goes for today too.
  - Apart from today's started loads, plans follow every change to trucks, tanks and bookings, so a sheet
    that was copied can go out of date.
  - **A plan isn't always the best possible.** Another order could take fewer trips, or fit a tank that's
    under "No room". It knows nothing of distances or hours.
- **The day that's suggested** is the first, from tomorrow through the tank's full date, on which it fits
  without adding a trip. Failing that, or with no full date, it's the first from tomorrow with room, if
  any of the 60 has. It has room once it's saved. A day with no room, or after the full date, gets a warning
  but can be booked.
- **Done.** Any visit dated on the booked day settles the booking, even one that was recorded first, and these
  rules then call the job *done*. It keeps its place in that day's plan, and the tank can be booked again, but
  only for a later day.
- Its stops only show "Done" once a visit that day left the tank empty, or it has as many visits that day as stops.
  Until then each shows the count, as in "1 of 3 trips made", in the Diary and the driver's text. That's only
  wording. All its loads are started, so a trip that's still to be made stays on a truck that stops working, and
  isn't "Missed" the next day.
- A visit dated later ends the booking. An earlier one ends it only if it left the tank empty, and isn't
  dated before the booking was first made, wherever it has been moved since. A visit on the booked day
  doesn't bring back a booking that has ended. One that's wrongly dated in the future settles nothing yet.
- An early emptying that ends a later day's booking has that day planned again, as a cancellation does. A job
  that had no room may then get it, and leave none for one that was booked after it.
- An emptying that's already recorded doesn't end a booking that's made later that day.
- Removing or correcting a visit reopens what it settled. But booking a tank again forgets its settled
  bookings, apart from a job that was done today.
- If that leaves a tank with two unsettled bookings, the newer is the open one. The older takes no room, is
  named beside it, and reopens if that's canceled.
- **Missed.** A booking never lapses. One that's open after its day is marked "Missed", and is in no day's
  plan. "Call next" offers those first, most urgent first, except those with "No answer" today.
- A tank with an open booking is in its round, due or not, apart from a former customer's. Unless it's
  missed, it's left out of "Call next" and of the round's suggested loads.
- A "Booked" from before bookings had days shows "Needs a day". It's in its round's suggested loads and in
  no day's plan, and lapses after a week, or when a visit is recorded, unless it's given a day.

### Today's started loads

- A load of today's is **started** once any of its stops is done. It keeps its truck and its done stops, and
  uses one of that truck's trips, even if the truck stops working. No other job joins it. It's no longer
  started once none of its stops is done, as when a visit is removed or redated.
- Its waiting stops stay in it, unless they're moved or canceled, or the truck stops working. Then they're
  planned with the other waiting jobs, and don't go back when the truck is repaired. Undo does put them back.
- It keeps its stops even if a customer's neighborhood is changed, which is the only way for a load to get into
  two neighborhoods. Once it's no longer started it's split, unless a new visit brought that about and a job
  would lose its room, as when an earlier emptying ends the booking of its done stop. A visit mustn't take a
  job's room, so then it stays whole, and no job joins it, until the waiting jobs are next planned again.
- Recording the visit for one of today's jobs changes no load. A job that's done under "No room" stays
  there, and takes no trip.
- A new booking is added to the plan as it stands, which is what the form's warning goes by. After any
  other change to today's jobs or to the trucks, or once a job is no longer done, the waiting jobs are
  planned again, in the order of booking, on the trips that are left. Started loads then come first on a
  truck's sheet. There are two exceptions:
  - If a new visit ends a booking, and planning again would take another job's room, the loads stay. One that's
    left in two neighborhoods is planned again by itself, if every job then keeps its room. The waiting jobs
    under "No room" are offered what's left.
  - If a tank is split, and planning again would take its stop out of a started load, the rest of it is
    planned first. If that still has no room, the whole job goes under "No room".
- The book saves today's plan, so reloading, Undo and backups keep all of this. An older book has none, and
  starts from the plan that its bookings give.
- There are two limits. A started load stays with the truck that the Diary had for it, whichever truck the
  visit names. And correcting a truck's or a tank's figures, or removing either, may plan the day afresh,
  done jobs and all. That happens if the started loads no longer fit their trucks or their tanks.

## The rules, and what's proved

The proofs cover the rules in `site/src/rules/`, for every input, but don't rule out a panic. Levels and dates
are proved to follow from the estimated rates, and not to match the real tank.

Many of these rules also rely on three things that are only tested:
- showing the answers, which includes adding up totals and picking out each truck's loads for its sheet
- saving today's plan, as it was shown, with each change
- telling which spellings are one neighborhood. The filter in Customers gets that wrong (REVIEWS.md, bug 2).

**A partial emptying is never treated as a fresh start.**
Proved:
- Visits are taken in date order, and the one that leaves a tank empty is the last of its day.
- The level after a visit is zero just when it left the tank empty. Any other visit leaves at least a
  tenth of the tank, and makes no more room than the liters that it took.
- A partial emptying leaves exactly what the rules above say. Whatever the rates, one with known liters
  leaves at least the tank's size less those, unless another visit came in the three days before.
- Today's level is what the latest visit left, plus each day's inflow at its season's rate, up to the
  brim. The "full on" date is the first day on which that fills the tank.
- So today's level is never less than what has flowed in since the tank was last left empty, up to the
  brim, less what has been pumped out since. The date is never later than that count allows.
- The gauge is within one percent of the level, and is 0% only for a level of zero. The chart's points
  are at zero only on a day when the tank was left empty.
- A fill runs from one day when the tank was left empty to the next, and includes the liters of the
  partial emptyings in between. Every fill whose liters are known is found, once. It's forgotten just
  when it ended 730 days or more before the latest, and three came after it.

Recording a visit can change the rates, and the proofs don't compare the estimates before and after. So it's
only tested that recording today's partial emptying never lowers the level shown by more than it removed. Also
only tested: that the number of trips makes no difference to what a job leaves, how far the rates are raised,
for partial emptyings and for a fill with blank liters, that they stay raised until a fill counts, and the rest
of the chart.

**No suggested load exceeds the truck's capacity, or includes a tank beyond its hose's reach.**
Proved:
- That holds of every load on Calls, for the book's own working trucks and its tanks' own distances.
- Each tank in a round is planned for exactly its size, unless no truck reaches it, or it's booked for today
  or later. Then it's in no load.
- No two loads in a round could have been one, and each goes to the smallest truck that can take it. That
  isn't always the fewest loads possible.

**No day's plan exceeds a truck's capacity, hose or trips, counting started loads, and no waiting job is on
a truck that isn't working.**
Proved: that holds of every plan in the Diary, for the book's own trucks, its tanks' own distances, and the
jobs that are really done.

**No booking, cancellation or breakdown moves a done job to another truck, or gives back its trip.**
Proved: unless the day is planned afresh, each done job stays on every truck that had it. A started load
that's kept has the same truck and done stops, and no job joins it.
Only tested: that the day is planned afresh only after a correction or a removal, that every started load is
otherwise kept, even for a job of several trips, and which waiting stops stay in it.

**Every job on a day is planned whole or listed under "No room". A new booking never takes another job's
room, and nor does a recorded visit on today's plan.**
Proved: each of a day's jobs is in its loads for exactly the tank's size, or else is under "No room" and in
no load. Adding one job to a plan takes no other job's room.
Only tested:
- that a day has only its own bookings, and that each is added in that way, once, in the order of booking
- which load and truck each job gets
- that a booking or a visit leaves today's other jobs their room, and that a visit changes no load
- the reasons for "No room", the warnings, and which day is suggested
- whether a stop shows "Done" or a count of trips

**No waiting job is under "No room" while the trips that are left could take it.**
Proved: in every plan in the Diary, no job waits there while a working truck that could take it whole has a
trip left.
Only tested: the same for a job that would be split or would share a load, that a freed trip is offered in the
order of booking, and that the day that's suggested has room once it's saved.

**A booking that isn't canceled, and that no visit has settled, never drops out of sight.**
Proved:
- A booking is done or ended just when the rules above say, and never just because days have passed.
- A tank with any unsettled booking has an open one, and is in the Diary on that day or under "Missed". It's
  in a round too, unless its customer is former.
- Booking a tank loses none of its unsettled bookings but the one that's moved, and no visit that's already
  recorded ends the new one as it's saved.
- The check on a booking's day passes just when that's from today to 60 days ahead, and the tank has no job
  done on it.

Only tested: that a booking gets that check and lands on the right tank, that moving it keeps the date when it
was first made, that other changes to the book keep it, and that an older unsettled one is named beside it.

**The list is by neighborhood.**
Proved: a round has just its own neighborhood's calls, each once and most urgent first, and no
neighborhood has two rounds. A round's loads have only its own tanks. "Call next" is the most urgent
missed booking without "No answer" today, or else the most urgent household in any round that has no
booking or standing answer.
Only tested: the order of the rounds.

**No load leaves its neighborhood, except a started load in which a customer's neighborhood was changed.**
Once it's no longer started, such a load may stay in two neighborhoods to save a job's room.
Proved:
- Each load on Calls, on a later day, or in a plan that's made afresh is in one neighborhood.
- A load of today's gets into two only when the neighborhood of one of its stops is changed. No job joins it then.
- Such a load is a started one, with one exception: a new visit has left it no longer started, and splitting it
  was tried and took a job's room.

Only tested: that a new visit is told from other changes, and that the load is split when there's room. A backup
that's edited by hand can put two neighborhoods in such a load, since the book doesn't record earlier ones.

**Calls never suggests a call or a load for a former customer.**
Proved: each forecast has its own customer's mark, and no former customer's tank is in a round, under "Not
yet" or under "No date yet". The loads and "Call next" are taken from the rounds' tanks alone.
Only tested: the list of former customers, the mark on their stops, that other changes keep the mark, and that
a former customer's tank can't be booked.

**Marking a customer or bringing them back changes no visit and no estimate.**
Proved: it sets that customer's mark, and changes nothing else in the book. Each estimate is worked out from
the book's tanks and their neighborhoods alone, and those are the same whoever is marked.
Only tested: that saving the mark leaves today's plan as it was.

**Every estimate says whether it rests on the tank's own history.**
Proved:
- An estimate is marked "Own history" just when the tank has three counted fills with 30 days of each season.
  Then no other tank has any part in its rates.
- A tank that has a counted fill is never marked "Similar households" or "Rule of thumb".
- A fill is left out just when the rule above says, and at least half of the fills always count. One that's
  left out has no part in the label, or in the rates that are then fitted and lent.
- An estimate names at most three lenders. Each is another measured tank of its kind, with half to twice as
  many people.
- With fewer than three lenders, a tank with no counted fill is never slower than the rule of thumb. No other tank
  has a part in the rates of one that's marked "Rule of thumb".

Only tested: that leaving fills out catches a missed emptying, which of the similar tanks are chosen, that the
borrowed rates are otherwise theirs, that a thin history borrows with the same floor, the reasons on a tank's page,
and when the seasons are said to be assumed.

**No tank that's due is left off the list, unless its customer is former.**
Proved: every tank gets one forecast. Apart from former customers', one that's forecast to be full within
the days chosen is in a round, or else is listed under "Not yet" because the customer said so in the last
week. One that's booked or "Needs a day" is in a round, and one with no visits is under "No date yet". Over
the days of a tank's counted fills, its rates bring in at least the liters that were pumped out, unless a
rate is at its limit of 100,000 a day.
Only tested: how that's shared between the seasons, and that the rates aren't too fast, against figures
worked by hand and histories made from known rates. They've never been compared with real tanks, and a date is
only as good as its rates. So a tank that's really full can be off the list, as when it borrows from neighbors who
had unrecorded emptyings.

**A visit that can't be right is refused, or warned of if it's already in the book.**
Proved: the check on a typed visit passes just when the rules above allow it. A wrong visit is found in a
book just when it has one that's in the future, from before 2000, of fewer than 50 liters, by the owner's
truck with no liters, or a second full emptying of its tank in a day. Nothing else is checked, so a partial
emptying that's entered twice counts as two trips, even if they add up to more than the tank holds.
Only tested: that a typed visit is checked against the right tank and saved there, and that the warning and
the dialog name the visit.

**Every backup that the page makes can be restored.**
Proved: whatever its visits say, a book reads back from its backup just as it was, if it passes the check
on its ids. They have to be unique, and their count under 2^62, which only editing a file could reach.
Only tested: that the page's changes keep a book's ids passing that check, and that a damaged file is
refused.

**The book isn't erased or replaced by a backup without asking.**
Proved, on Stet's experimental model of pages: that only happens after a yes in a dialog.
Only tested: that the yes was to that question, and not an earlier one. The proof doesn't cover Undo or other
changes to the book.

No claim is left to tests or to a check at run time. The limits on sizes, volumes, people and hoses are checked
as a form or a file is read.

Saving, backup files and two tabs at once are only tested. Opening with no signal was tried by hand, as was a
book of 1,500 customers, in which a change took about a tenth of a second on a desktop machine. That book took
1 MB, and a browser allows about 5. With 200 of its tanks booked a change took about 0.15 seconds, and with
all of them booked, Calls and the Diary each took about a second to open. Keeping today's plan added about 20
ms to a change when all were booked for today.

## Working on it

    stet run --watch                  # serves it at http://127.0.0.1:8080
    stet prove --thorough
    stet test --thorough --scripts    # a few tests need Chromium
    stet release                      # writes the site to site/dist

Serve it at the top of a site, over HTTPS, and answer unknown paths with index.html.

In `site/src/`, `rules/` has the types and plain functions, `store.stet` has the saved book, and
`screens/`, `forms/` and `parts/` have the views. Each file's tests are beside it. `saved/` records the
layout of the saved book, so that a change can't make it unreadable.

It uses Stet's look, data table, dialogs, toasts, menus, combobox, file button, icons and undo. It leaves
out the tabs widget, since each screen has an address and the row of 7, 14 and 30 days is a filter with
no panel. The chart and the trucks are drawn by hand, since there's no part for charts. The Diary's stops
are lists and not data tables, since each load has only a few, in a fixed order. "Former
customers" is a plain list too, since it has only names.
