# Septic Round

Septic Round is a customer book for a septic truck owner in Dakar. It learns how fast each tank
fills, in the wet season and the dry, and says whom to phone before a tank overflows. It also pairs
small jobs into truckloads, and plans each day's bookings.

It's a web page with no server, which works on a phone, and with no signal once it has been opened.
It's written in Stet, whose pages are experimental, and it has only been tried in Chromium.

## Getting started

Run this in the project's folder, and open http://127.0.0.1:8080.

    stet run --watch

The page opens on a made-up book. These steps lead from an empty one to a call and its load.

1. Press **Start my own book**, and then **Erase and start**.
2. In **Trucks**, press **Add truck**. Name it Big, give it 8000 liters and 20 meters of hose, and
   save.
3. In **Customers**, press **Add customer**. Enter Awa, on 74 555 01 01, in Yoff. Her tank holds
   3000 liters, is used by 10 people, needs 10 meters of hose, and was last left empty on
   January 1, 2026. Then save.
4. Open **Calls**. It shows the call, and below that its load:

       Call next · Yoff
       Awa
       Likely full since Apr 11, 2026   Rule of thumb

       Load 1   Big
       Awa   3,000 L
       3,000 of 8,000 L · 10 of 20 m of hose

Each day, work down Calls and note each answer. **Booked** asks for a day, and puts the job in the
**Diary**, where you can copy a truck's day for its driver. After each job, press **Record visit**,
since that's what the estimates learn from. The book is kept in this browser and nowhere else, so
download a **backup** now and then.

## What's proved, in short

These are proved of the page's rules, for any book:

- A partial emptying is never treated as a fresh start.
- No load exceeds its truck's capacity or hose, and no day's plan exceeds a truck's trips.
- An estimate is marked "Own history" just when the tank has enough of its own, and then no other
  tank has a part in it.
- A tank that's forecast to be full in the days chosen is on Calls, unless its customer is former.
- An open booking stays in the Diary, and each of a day's jobs is planned whole or listed under "No
  room".

Some things are only tested: all that the screens show, saving the book, which truck gets each of a
day's jobs, and how good the rates are. The rates have never been compared with real tanks, so a
tank that's really full can be off the list. The proofs don't rule out a crash. "The rules", below,
has the details.

## Known limits

- The filter in Customers takes "Medina" and "Médina" for two neighborhoods, though Calls has them
  as one.
- The search only finds a phone number as it was typed, so "770000010" misses "77 000 00 10". Two
  numbers with a hyphen between them are accepted, and dialed, as one.
- On a phone, a long map link in Directions pushes the menu off the customer's page.
- A tank that's rebuilt smaller can be said to fill in a day, if an old job took more than it now
  holds. That comes through partial emptyings, or through a fill with blank liters, which has given
  8,000 L a dry day.
- A visit that took more than a rebuilt tank now holds can't be redated.
- A day's trips may add up to more than the tank holds, so a partial emptying that's entered twice
  counts twice.
- An emptying that nobody recorded can pass for a slow rainy season, and make the call late. Two dry
  fills of 100 days, and one of 165 through the rains, give "Own history" at 40 L a dry day and 20 a
  wet one.
- A tank that has sped up for good is called late, above all in the rains, while its older fills
  still count.
- Noting that a household has grown lowers the rates that its neighbors borrow, and can take them
  off Calls.
- "Not yet" outlasts a visit that's dated before the call.
- "No answer" erases an older book's "Needs a day" without a word, so the tank leaves Calls if it
  isn't due.
- Writing down an old emptying can silently end a booking that was first made before it, and moved
  since.
- Correcting a waiting tank can move a job that's done to another truck, and give back its trip.
- A job that someone else's truck did still uses up the trip that the Diary had for it.

## The rules

Each part gives its rules, and then says which are proved. Any rule that it doesn't call proved is
only tested. No claim is left to tests or to a check at run time.

### Visits

- A visit is refused if it's in the future or before 2000, takes fewer than 50 liters or more than
  the tank holds, or leaves the tank empty a second time in a day. It may be more than one
  truckload. Its liters can only be left blank for someone else's truck.
- Visits that are already in a book or a backup get the same checks, apart from the tank's size,
  since a tank can be rebuilt smaller. A wrong one still counts, and doesn't stop the book from
  opening or being restored. The first is named in the dialog for restoring, and on every screen
  until it's corrected.
- Visits are taken in date order, and the one that leaves a tank empty is the last of its day.

It's proved that both checks pass just when these rules say, and that visits are put in that order.
It's only tested that a typed visit is checked against the right tank and saved there.

### How fast a tank fills

- The rains are fixed at July 1 to October 31, and a tank has one rate for them and one for the dry
  season.
- A *fill* runs from one day when the tank was left empty to the next, and has every liter that was
  pumped out in between. It isn't measured if any of those are blank. It's forgotten if it ended 730
  days or more before the latest, and three came after it.
- An emptying that nobody recorded makes two fills look like one slow one. So the remembered fills
  are first fitted by themselves, and each that gave less than three quarters of what those rates
  would have brought is *left out*, unless more than half would be. That's done once, and no older
  fill comes back. The tank's page gives the dates of each. The rest are *counted*, and only they
  have a part in its rates, its label and what it lends.
- Leaving fills out is a guess. It misses a gap in a tank's only fill, gaps in most of its fills,
  and a short gap, above all if fills are few. A gap in its only dry fill can pass for flooding.
  Those make a call late. An overflow, a family that was away or one fill that's far too fast can
  have sound fills left out, which mostly makes it early.
- The rates are whole liters a day, up to 100,000, and are rounded so that none of what was measured
  is lost. The wet rate is fitted from half to ten times the dry one. A tank that floods faster gets
  too high a dry rate and too low a wet one, and may have sound dry fills left out.
- The rates are raised as far as it takes to have supplied every partial emptying, and the known
  liters of a fill that has blank ones. They stay raised until the tank next completes a counted
  fill, which can mean early calls. So a job that measures no fill can give an earlier date if it's
  entered trip by trip.

It's proved which fills are found, remembered and left out, and that over the counted ones the rates
bring in all that was pumped out, unless a rate is at its limit. The rest is tested against figures
worked by hand and histories made from known rates.

### What an estimate rests on

- A tank stands on its **own history** once it has three counted fills, with 30 days of each season.
  If their shares of wet days are all less than ten percentage points apart, it keeps that label and
  its rates, but its page says that the difference between the seasons is assumed.
- Until then it borrows from up to three measured tanks of its kind, used by half to twice as many
  people, and from its own neighborhood first. Raised rates aren't lent. Once it has a fill, lenders
  can show how its seasons differ and can speed it up, but can't make it slower than it was measured
  to be.
- The **rule of thumb** is 3 liters a day for each person for a septic tank, 8 for a sealed tank and
  1 for a pit, and half as much again in the rains. It comes from no survey. With fewer than three
  lenders, it stands in for each borrowed rate that's missing or lower, and the tank's page says
  where. If it does so in both seasons, a tank whose own visits show nothing is marked "Rule of
  thumb".
- That floor is a guess too. Households that really are slower are called early. One that's faster
  can still be called late, as can one with three lenders of which two are too slow. And a thin
  history takes the difference between its seasons from the floored rates, so raising only the dry
  one can make a call in the rains late.

It's proved when a tank is marked "Own history", and that one with a counted fill is never marked
"Similar households" or "Rule of thumb". No other tank has a part in the rates of one that's marked
"Own history" or "Rule of thumb". Each lender is similar as described, there are at most three, and
they can't slow a tank below what was measured. The floor is proved for a tank with no counted fill,
and only tested for a thin history.

### How full a tank is

- A partial emptying is taken to have found the tank full, and leaves its size less the liters
  removed. But if the visit before it was a partial emptying with known liters, at most three days
  earlier, the same job is going on, and its liters come off the level on that day. At least a tenth
  of the tank is left.
- Blank liters take nothing off the level, which is the tank's size if there's no earlier visit. A
  day's trips count as one visit, whose liters are those that are known.
- A partial emptying that's wrongly dated in the future finds the tank full, even within a job or
  with blank liters.
- Today's level is what the latest visit left, plus each day's inflow at its season's rate, up to
  the brim. The tank's *full date* is the first day on which that fills it.

It's proved that the level and the date follow from the rates by these rules, so that no liter that
has flowed in is forgotten unless it was pumped out or spilled. The gauge is within one percent of
the level, and it and the chart only touch zero for an empty tank. A new visit can change the rates,
so it's only tested that recording today's partial emptying lowers the level shown by no more than
it removed. The rest of the chart is only tested too, as is the rule that the number of trips makes
no difference to what a job leaves.

### Calls

- Each neighborhood has one *round*, with its calls most urgent first, and the most urgent round
  comes first. Case, accents, extra spaces and hyphens make no difference to which neighborhood a
  name means.
- A tank is in its round if it's full within the days chosen, has an open booking or "Needs a day".
  One whose household said "Not yet" is listed under that instead, unless it has an open booking.
  One with no visits is under "No date yet".
- "Call next" offers missed bookings first, most urgent first, except those with "No answer" today.
  Then it offers the most urgent household that has no booking or standing answer.
- "No answer" lasts for the day, and "Not yet" and "Needs a day" for a week. Each ends sooner if you
  book the tank for a day, or choose another answer or "Not called". It also ends if you record a
  visit that's dated on or after the day of the call, or move an earlier one there.
- "Needs a day" is a "Booked" from before bookings had days. It's in no day's plan.
- A round's loads have just its own tanks, apart from those booked for today or later. A tank that
  no hose reaches is in no load, and is still listed, with a warning.
- Here and in the Diary, a load counts each tank at its **full size**, so it fits even when an
  estimate is low. It goes to the smallest working truck that can take it, and a tank that's larger
  than the truck is split over loads. No two loads in a round could have been one, though that isn't
  always the fewest possible.

It's proved which tanks a round has and in what order, who is called next, and when an answer
lapses. A tank that's due is only set aside by a standing "Not yet", and one with no visits is under
"No date yet". The rules for a round's loads are proved too, with the book's own trucks and
distances. The order of the rounds, which spellings are one neighborhood, and what ends an answer
early are only tested.

### Bookings

- A tank can be booked, from Calls or from its page, for a day from today to 60 days ahead. It has
  one open booking at most, which can be moved or canceled. "Not yet" cancels it, as does removing
  the tank, and "No answer" doesn't. Bookings change no estimate.
- Any visit dated on the booked day settles the booking, even one that was recorded first, and the
  job is then *visited*. It keeps its place in that day's plan, and the tank can only be booked
  again for a later day.
- A visit dated later ends the booking. An earlier one ends it only if it left the tank empty, and
  isn't dated before the booking was first made. An emptying that's already recorded doesn't end a
  booking that's made later that day. A booking that has ended isn't brought back by a visit on its
  day, and a visit that's dated in the future settles nothing yet.
- A booking never lapses. One that's open after its day is marked "Missed", and is in no day's plan.
- Removing or correcting a visit reopens what it settled. But booking a tank again forgets its
  settled bookings, apart from a job that was visited today. If a tank gets two unsettled bookings,
  the newer is the open one. The older takes no room, is named beside it, and reopens if that's
  canceled.
- A visited job's stops show "Done" once a visit that day left the tank empty, or it has as many
  visits that day as stops. Until then each shows the count, as in "1 of 3 trips made", in the Diary
  and in the driver's text. That's only wording, so its unmade trips stay on a truck that stops
  working, and aren't "Missed" the next day.

It's proved which days pass the check, what settles a booking, and that a tank with an unsettled one
is in the Diary on its day or under "Missed". Booking a tank loses no unsettled booking but the one
that's moved, and no recorded visit ends the new one as it's saved. It's only tested that a booking
gets that check, lands on the right tank, remembers when it was first made, and outlasts other
changes to the book.

### A day's plan

- Each truck makes from 1 to 12 trips a day, and 4 until that's changed. A load is one trip.
- A day takes its bookings in the order that they were made or moved there. Saving one with the day
  that it already has keeps its place.
- A tank joins the first load in its neighborhood that some truck with a trip for it could take, or
  else starts one. Failing both, it fills the largest working truck that reaches it and has a trip
  left, and the rest is placed likewise. Ties go to the truck that's listed first.
- A tank that can't be placed whole takes no room. It's listed under "No room" with the reason, and
  Calls warns of it until it's visited or missed.
- A booking never takes another job's room. If it frees a trip, by moving a load to another truck,
  the waiting jobs under "No room" are offered that in the order of booking, before any later
  booking is placed.
- A later day is planned again after every change to trucks, tanks and bookings, even an early
  emptying that ends a booking. So a job that had no room may take it from one booked after it. On
  any day, a sheet that was copied can go out of date.
- A plan isn't always the best possible. Another order could take fewer trips or fit more, and it
  knows nothing of distances or hours.
- The day that's suggested is the first, from tomorrow through the tank's full date, on which it
  fits without adding a trip. Failing that, or with no full date, it's the first from tomorrow with
  room, if any of the 60 has. It has room once it's saved. A day with no room, or after the full
  date, gets a warning but can be booked.

It's proved that every plan, today's too, keeps within the capacity, hose and trips of the book's
own trucks, and has each job whole or under "No room". No waiting job is on a truck that isn't
working, or under "No room" while a working truck that could take it whole has a trip left. Adding
one job to a plan takes no other's room, and a later day's loads are each in one neighborhood. It's
only tested that a day has just its own bookings, each added once and in order, and that no job
waits that could be split or share a load.

### Today's plan

- A load is **started** for as long as any of its stops is visited. It keeps its truck and its
  visited stops, and uses one of that truck's trips, even if the truck stops working or the visit
  names another. No other job joins it.
- Its waiting stops stay in it, unless they're moved or canceled, or the truck stops working. Then
  they're planned with the other waiting jobs, and only Undo puts them back.
- Recording a job's visit changes no load. A job that's visited under "No room" stays there, and
  takes no trip.
- A new booking is added to the plan as it stands, which is what the form's warning goes by. After
  any other change to today's jobs or to the trucks, or once a job is no longer visited, the waiting
  jobs are planned again, in the order of booking, on the trips that are left. Started loads then
  come first on a truck's sheet. There are two exceptions:
  - If a new visit ends a booking, and planning again would take another job's room, the loads stay.
    The waiting jobs under "No room" are offered what's left.
  - If planning again would take a split tank's stop out of a started load, the rest of that tank is
    planned first. If that still has no room, the whole job goes under "No room".
- A started load keeps its stops even if a customer's neighborhood is changed, and is then *mixed*.
  That's the only way for a load to leave its neighborhood, short of editing a backup by hand. Once
  it's no longer started, its jobs are planned again. But if a new visit brought that about and a
  job would lose its room, it stays whole until the waiting jobs are next planned again. No job
  joins a mixed load.
- If a truck or a tank is corrected or removed, and the started loads no longer fit, the day is
  planned afresh, visited jobs and all.
- The book saves today's plan, so reloading, Undo and backups keep it. An older book has none, and
  starts from the plan that its bookings give.

It's proved that unless the day is planned afresh, a visited job stays on every truck that had it,
and a started load that's kept has the same truck and visited stops, and gains no job. A load only
gets mixed if a stop's neighborhood is changed, and is then started, unless parting it would take a
job's room. It's only tested when the day is planned afresh, that every started load is otherwise
kept, that a visit is told from other changes and takes no job's room, and that the plan is saved as
it was shown.

### Former customers

- When a household leaves for good, press **Mark as former** on its page. That covers all of its
  tanks, even later ones, until you press **Bring back**. It's then on Calls by the usual rules,
  with any answer that hasn't lapsed. Older books and backups open with nobody former.
- Whatever the rules above say, their tanks can't be booked, and are in none of the rounds, lists,
  loads or totals on Calls. That screen ends with a folded list, which has each former customer
  once, alphabetically, even one with no tank.
- They're marked "Former" in Customers, on their page, on their stops and in the driver's text.
  Their details, tanks and visits can still be changed, and their history still lends.
- Marking cancels no booking, and says so if one is open. It stays in the Diary and on their page,
  and keeps its room, until it's moved or canceled. Calls still warns if it has no room, but offers
  no call if it's missed.

It's proved that no former customer is in a round, a round's loads, "Call next", "Not yet" or "No
date yet", and that setting the mark changes nothing else in the book, and no estimate. It's only
tested that saving it leaves today's plan as it was, and that other changes keep it.

### Entering and keeping the book

- The page is in English, and only the text message to a customer is French.
- A field for liters takes thousands that are set off by a space, even a no-break one, as in "3
  000". It takes "3,000" too, unless the device's language has a decimal comma. "3 00" and "30 00"
  are refused. The limits on sizes, volumes, people and hoses are checked as a form or a file is
  read.
- Undo takes back the last 20 changes, until the page is reloaded or another tab changes the book.
- The book isn't erased or replaced by a backup without asking, and a damaged file is refused.
- If the browser's copy can't be read, the made-up book stands in for it. The damaged copy can be
  downloaded from the warning, and from Backup once another book has been started or restored.

It's proved that a book reads back from its backup just as it was, if its ids are unique and their
count is under 2^62. That the page's changes keep them so is only tested. On Stet's experimental
model of pages, it's proved that erasing or restoring comes after a yes in a dialog, though not that
the yes was to that question.

Opening with no signal was tried by hand, as was a book of 1,500 customers. That took 1 MB, of the 5
or so that a browser allows. On a desktop machine a change to it took 0.1 to 0.2 seconds, and with
every tank booked, Calls and the Diary each took about a second to open.

## Working on it

    stet prove --thorough
    stet test --thorough --scripts    # a few tests need Chromium
    stet release                      # writes the site to site/dist

Serve it at the top of a site, over HTTPS, and answer unknown paths with index.html.

In `site/src/`, `rules/` has the types, the plain functions and their claims, and `store.stet` has
the saved book. The views are in `screens/`, `forms/` and `parts/`. Tests are beside what they test.
They share the books in `books.tests`, the values in `rules/samples.tests`, and the helpers in
`steps.tests`, `screens/diary_steps.tests` and `rules/plans.tests`. `saved/` records the layout of
the saved book, so that a change can't make it unreadable.

The page uses Stet's look, data table, dialogs, toasts, menus, combobox, file button, icons and
undo. It leaves out the tabs widget, since each screen has an address and the row of 7, 14 and 30
days is a filter with no panel. The chart and the trucks are drawn by hand, since there's no part
for charts. The Diary's stops are lists and not data tables, since each load has only a few, in a
fixed order. "Former customers" is a plain list too, since it has only names.
