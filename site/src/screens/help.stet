// How the page reaches its answers, for an owner who has to decide whether to trust them.
import ../layout { Layout }
import ../parts/forecast { BasisBadge }
import ../rules/estimates { Basis, enough_days, enough_fills }

fn meaning(basis: Basis) -> Text {
  match basis {
    :own =>
      "At least {enough_fills} fills, with {enough_days} days of each season. No other tank counts."
    :partly_own => "Less than that. Similar households show how much the rains matter, and faster ones bring the date forward."
    :similar => "No fill yet. It borrows from up to three measured tanks of its kind and household size, nearby ones first."
    :rule_of_thumb => "No fill yet, and nobody to borrow from, or only one or two tanks that are slower than this. Treat it as a rough guess."
  }
}

pub view Help() at "/help" in Layout {
  <title>"How it works · Septic Round"</title>
  <header><h1>"How it works"</h1></header>
  <section>
    <h2>"It learns from empty to empty"</h2>
    <p>
      "The time from one visit that left a tank empty to the next is a " <em>"fill"</em> ". "
      "All that flowed in was pumped out, so the liters that you record measure it. From the last "
      "two years' fills, the book works out one rate for the rains, July to October, and one for "
      "the dry season. If the fills can't tell the seasons apart, as when each is a year long, the "
      "difference is assumed."
    </p>
    <p>
      "If another truck came in between, record that too, or the tank will seem slower than it is. "
      "A fill that gave far less than the tank's others is left out in case that happened, and the "
      "tank's page says so. That's only a guess, and can miss one."
    </p>
  </section>
  <section>
    <h2>"Every estimate says what it rests on"</h2>
    <dl>
      for basis in Basis.all {
        <dt><BasisBadge basis={basis}/></dt>
        <dd>{meaning(basis)}</dd>
      }
    </dl>
  </section>
  <section>
    <h2>"A partial emptying isn't a fresh start"</h2>
    <p>
      "The book takes the tank to have been full, and takes off only the liters that were removed. "
      "If the visit before was a partial emptying with known liters, at most three days earlier, "
      "it's the same job, and they come off what the tank held that day. At least a tenth of the "
      "tank is taken to be left, and blank liters take nothing off."
    </p>
    <p>
      "If more came out than the rates could have brought, the book raises them to match. They "
      "stay raised until the tank completes a fill that counts. That goes for the known liters of a "
      "fill that has blank ones too, though such a fill isn't measured."
    </p>
  </section>
  <section>
    <h2>"A load always fits"</h2>
    <p>
      "Each tank is counted at its full size, in case the estimate is low. Tanks in one "
      "neighborhood share a load if a working truck can hold them all, and its hose reaches each "
      "one. A tank that's larger than the truck takes several loads."
    </p>
  </section>
  <section>
    <h2>"First booked, first planned"</h2>
    <p>
      "The Diary takes a day's bookings in the order that you made them or moved them there. Each "
      "load is one trip, and goes to the smallest truck that can take it and has a trip left. A tank "
      "that doesn't fit whole is listed under “No room”, and is offered any trip that a later "
      "booking frees. Another order might fit more."
    </p>
    <p>
      "The day that's suggested is the first on which the tank can share a trip by the time it's "
      "full, or else the first with room. A new booking can move a load to another truck, so copy "
      "a driver's sheet again if its day has changed."
    </p>
    <p>
      "Once a stop of today's is done, its load is started. It keeps its truck and its trip, even if "
      "that truck stops working, and no other job joins it. It stays with the truck that the Diary "
      "had for it, whichever one the visit names. Correcting or removing a truck or a tank may plan "
      "the day afresh."
    </p>
    <p>
      "A job of several loads counts its visits, as in “1 of 3 trips made”. It shows “Done” once "
      "they've all been recorded, or one has left the tank empty."
    </p>
  </section>
  <section>
    <h2>"Nobody is forgotten"</h2>
    <p>
      "Someone who didn't answer comes up again tomorrow, and someone who said “not yet” in a week. "
      "A booking for a day never lapses. A visit on that day settles it, and without one it's "
      "marked “Missed” and comes up first. A later visit ends it, and so does an earlier one that "
      "left the tank empty since you booked. One that shows “Needs a day” lapses after a week."
    </p>
  </section>
  <section>
    <h2>"When a customer leaves"</h2>
    <p>
      "Press “Mark as former” on their page. Calls then leaves their tanks out, and they can't be "
      "booked until you bring them back. Their history stays, and similar households still borrow "
      "from it. A booking that they already have stays in the Diary, marked “Former”, and keeps its "
      "room. So cancel it if it's off."
    </p>
  </section>
}
