// A tank's filling rates, from its own fills where they're enough and from similar households where
// they aren't. Each estimate carries what it rests on.
import ./fills { Fill }
import ./fitting
import ./raising
import ./seasons { Days, Rate, Rates }
import ./sifting { Sifted }
import ./tanks { Tank }

// A history is thin until it has this many fills, with this many days in each season.
pub const enough_fills = 3
pub const enough_days = 30

const most_lenders = 3

// It takes this many lenders for their middle rate to pass over one odd tank.
const enough_lenders = 3

// What one tank's visits show, before anything is borrowed. `area` stands for its neighborhood, and
// `fills` has just those that count.
pub type Study { tank: Tank, area: Text, fills: List<Fill>, left_out: List<Fill>, measured: Rates? }
  claim @fills == sifting.sift(fills.of(@tank)).counted
  claim @left_out == sifting.sift(fills.of(@tank)).left_out
  claim @measured == (if @fills.is_empty() { none } else { some(fitting.fit(@fills)) })
  claim if @measured is some(rates) { fitting.account_for(rates, @fills) }

pub fn Study.new(take tank: Tank, area: Str) -> Study {
  claim result.tank == tank

  Sifted { counted, left_out, rates } = sifting.sift(fills.of(tank))
  Study { tank, area, fills: counted, left_out, measured: rates }
}

fn is_enough(found: [Fill]) -> Bool {
  claim result == covers_both_seasons(found)

  found.size >= enough_fills
    and found.sum(fill => Int(fill.days().wet)) >= enough_days
    and found.sum(fill => Int(fill.days().dry)) >= enough_days
}

// The figures are README.md's, written out so that a slip in the constants is noticed.
pub spec fn covers_both_seasons(found: [Fill]) -> Bool {
  found.size >= 3
    and found.sum(fill => Int(Days.between(fill.from, fill.to).wet)) >= 30
    and found.sum(fill => Int(Days.between(fill.from, fill.to).dry)) >= 30
}

pub type Basis = own | partly_own | similar | rule_of_thumb

// The seasons in which the rule of thumb stands in for lenders that are too few and too slow.
pub type Floored = neither | dry | wet | both

// Other files can't build or change one, so rates never get parted from their basis. `lenders` has
// the ids of the tanks that it could borrow from. They may have no part in the rates, as when both
// seasons are `floored`. `unraised` is what the rates were before its visits showed them to be too
// slow, if they did.
pub type Estimate {
  pub readonly rates: Rates,
  pub readonly unraised: Rates,
  pub readonly basis: Basis,
  pub readonly fills: List<Fill>,
  pub readonly left_out: List<Fill>,
  pub readonly lenders: List<Int>,
  pub readonly floored: Floored,
}

pub fn Estimate.is_raised(self) -> Bool { @rates != @unraised }

// `book` has a study of every tank, and may include this one's.
pub fn Study.estimate(self, book: [Study]) -> Estimate {
  spec own = sifting.sift(fills.of(@tank)).counted
  claim result.fills == own and result.left_out == sifting.sift(fills.of(@tank)).left_out
  claim result.rates == raising.keep_up(result.unraised, @tank, own)

  // Neither rounding nor slower neighbors make a tank slower than it was measured to be.
  claim fitting.account_for(result.rates, own)

  // One or two other tanks can't make an unmeasured one slower than the rule of thumb.
  claim if own.is_empty() and result.lenders.size < 3 {
    usual = @tank.kind.usual_per_person * @tank.people
    result.rates.dry >= usual and 2 * result.rates.wet >= 3 * usual
  }

  // It says "own" just when the history is enough, and then no other tank has any part in it.
  claim (result.basis == :own) == covers_both_seasons(own)
  claim if result.basis == :own {
    result.rates == raising.keep_up(fitting.fit(own), @tank, own) and result.lenders.is_empty()
  }

  // It credits the tank's history only if that has shown something, and similar households only if
  // there are some, and a rate is theirs.
  claim (result.basis is :own | :partly_own) == (result.is_raised() or not own.is_empty())
  claim if result.basis == :similar { not result.lenders.is_empty() and result.floored != :both }
  claim if result.basis == :rule_of_thumb {
    result.rates == rule_of_thumb(@tank) and (result.lenders.is_empty() or result.floored == :both)
  }

  claim result.floored == :neither or 0 < result.lenders.size < 3

  // A tank with no fill counts as partly its own only if visits that measure none show something.
  claim if result.is_raised() { raising.has_partial_or_blank(@tank) }

  // It borrows from up to three similar tanks that were measured, and does so whenever it can.
  claim result.lenders.size <= 3
  claim every id in result.lenders {
    any other in book { other.tank.id == id and can_lend(other, @tank) }
  }

  claim if result.basis != :own and result.lenders.is_empty() {
    every other in book { not can_lend(other, @tank) }
  }

  stands_alone = is_enough(@fills)
  lenders = if stands_alone { [] } else { @lenders_in(book) }
  (borrowed, floored) = borrow(@tank, lenders)
  unraised = if @measured is some(measured) {
    if stands_alone { measured } else { eke_out(@fills, borrowed) }
  } else {
    borrowed
  }

  rates = raising.keep_up(unraised, @tank, @fills)
  proof fitting.faster_rates_account_too(unraised, rates, @fills)
  is_raised = rates != unraised
  uses_lenders = not lenders.is_empty() and floored != :both
  basis = basis_for(stands_alone, is_raised or not @fills.is_empty(), uses_lenders)
  Estimate {
    rates,
    unraised,
    basis,
    fills: @fills,
    left_out: @left_out,
    lenders: lenders.map(it => it.id),
    floored,
  }
}

table basis_for(stands_alone: Bool, has_history: Bool, uses_lenders: Bool) -> Basis {
  true | _    | _    => :own
  _    | true | _    => :partly_own
  _    | _    | true => :similar
  _    | _    | _    => :rule_of_thumb
}

// One or two lenders may be odd, or have an emptying that nobody recorded. So they can't make a
// tank slower than the rule of thumb, which would have it called late.
fn borrow(tank: Tank, lenders: [Lender]) -> (Rates, Floored) {
  claim if lenders.size < 3 {
    result.0.wet >= rule_of_thumb(tank).wet and result.0.dry >= rule_of_thumb(tank).dry
  }

  usual = rule_of_thumb(tank)
  if lenders.is_empty() { return (usual, :neither) }
  lent = median_for(tank, lenders)
  if lenders.size >= enough_lenders { return (lent, :neither) }
  rates = Rates { wet: max(lent.wet, usual.wet), dry: max(lent.dry, usual.dry) }
  (rates, floored_in(lent.wet < usual.wet, lent.dry < usual.dry))
}

table floored_in(wet: Bool, dry: Bool) -> Floored {
  true  | true  => :both
  true  | false => :wet
  false | true  => :dry
  false | false => :neither
}

// Makes the most of a thin history. The borrowed rates suggest how the seasons differ, and have a
// say in how fast the tank fills.
fn eke_out(thin: [Fill], borrowed: Rates) -> Rates {
  claim fitting.account_for(result, thin)

  own = fitting.fit(thin, likely_factor: F64(borrowed.wet) / F64(borrowed.dry))
  blended = Rates {
    wet: blend(own.wet, borrowed.wet, thin.size),
    dry: blend(own.dry, borrowed.dry, thin.size),
  }

  proof fitting.faster_rates_account_too(own, blended, thin)
  blended
}

// A call that's early costs a minute, and one that's late floods a courtyard. So faster neighbors
// can bring a tank's date forward, but slower ones can't talk down what was measured.
fn blend(own: Rate, borrowed: Rate, fill_count: Size) -> Rate {
  claim own <= result <= max(own, borrowed)

  if borrowed <= own or fill_count >= enough_fills { return own }
  own + (borrowed - own) / if fill_count <= 1 { 2 } else { 4 }
}

// A measured tank whose rates another may borrow.
data Lender { id: Int, people: tanks.People, rates: Rates }

// The most similar tanks that have been measured: those in the same neighborhood first, since they
// share a water table, and then those nearest in household size. Only rates that were fitted to a
// tank's own fills are lent, so a borrowed rate is never passed on.
fn Study.lenders_in(self, book: [Study]) -> List<Lender> {
  claim result.size <= 3
  claim every lender in result {
    any other in book { other.tank.id == lender.id and can_lend(other, @tank) }
  }

  claim if result.is_empty() {
    every other in book { not can_lend(other, @tank) }
  }

  var best = List<((Bool, Int), Lender)>()
  for other in book {
    rates = other.measured else continue
    if not is_similar(@tank, other.tank) { continue }
    distance = (other.area != @area, (other.tank.people - @tank.people).abs())
    place = best.partition_point(((known, _)) => known <= distance)
    if place >= most_lenders { continue }
    best.insert(place, (distance, Lender { id: other.tank.id, people: other.tank.people, rates }))
    best.truncate(most_lenders)
  }

  best.map(((_, lender)) => lender)
}

// Another tank of the same kind, used by between half and twice as many people.
fn is_similar(tank: Tank, other: Tank) -> Bool {
  other.id != tank.id
    and other.kind == tank.kind
    and other.people <= 2 * tank.people
    and tank.people <= 2 * other.people
}

spec fn can_lend(other: Study, to: Tank) -> Bool {
  other.tank.id != to.id
    and not other.fills.is_empty()
    and other.tank.kind == to.kind
    and max(other.tank.people, to.people) <= 2 * min(other.tank.people, to.people)
}

// Scales each lender's rates to this household's size, and takes the middle one, so that one odd
// tank can't skew the rest.
fn median_for(tank: Tank, lenders: [Lender]) -> Rates {
  people = F64(tank.people)
  Rates {
    wet: median(lenders.map(it => F64(it.rates.wet) * people / F64(it.people))),
    dry: median(lenders.map(it => F64(it.rates.dry) * people / F64(it.people))),
  }
}

fn median(take rates: List<F64>) -> Rate {
  rates.sort_with((a, b) => a < b)
  rounded_up((rates[(rates.size - 1) / 2] + rates[rates.size / 2]) / 2.0)
}

fn rounded_up(liters_a_day: F64) -> Rate { liters_a_day.ceil().to_int_clamped(1, seasons.max_rate) }

fn rule_of_thumb(tank: Tank) -> Rates {
  dry = tank.kind.usual_per_person * tank.people
  Rates { wet: (dry * fitting.usual_wet_tenths).ceil_div(10), dry }
}
