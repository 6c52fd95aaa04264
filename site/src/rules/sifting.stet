// Which of a tank's fills count, and which are left out as too slow to be believed.
import ./fills { Fill }
import ./fitting { fit }
import ./seasons { Rates }

// A tank's remembered fills, split into those that its rates rest on and those that they don't.
// `rates` are fitted to the counted ones, if there are any.
pub data Sifted { counted: List<Fill>, left_out: List<Fill>, rates: Rates? }

// An emptying that nobody recorded makes two fills look like one slow one, so a fill that gave far
// less than the others is left out.
pub fn sift(remembered: [Fill]) -> Sifted {
  // Those that fall short of the fills' own rates are left out, unless that's more than half.
  claim if not remembered.is_empty() {
    rates = fit(remembered)
    short = remembered.filter(fill => falls_short_of(fill, rates))
    if short.size * 2 > remembered.size {
      result.counted == remembered and result.left_out.is_empty()
    } else {
      result.counted == remembered.filter(fill => not falls_short_of(fill, rates))
        and result.left_out == short
    }
  }

  // Each fill is in one list or the other, and a tank never loses more than half of its history.
  claim result.counted.size + result.left_out.size == remembered.size
  claim result.counted.size >= result.left_out.size
  claim every fill in result.counted { remembered.has(fill) and not result.left_out.has(fill) }
  claim result.rates == (if result.counted.is_empty() { none } else { some(fit(result.counted)) })

  if remembered.is_empty() { return Sifted { counted: [], left_out: [], rates: none } }
  rates = fit(remembered)
  short = remembered.filter(fill => falls_short_of(fill, rates))
  if short.is_empty() or 2 * short.size > remembered.size {
    return Sifted { counted: remembered, left_out: [], rates }
  }

  prove remembered.count(fill => falls_short_of(fill, rates))
      + remembered.count(fill => not falls_short_of(fill, rates))
    == remembered.size
  counted = remembered.filter(fill => not falls_short_of(fill, rates))
  Sifted { counted, left_out: short, rates: fit(counted) }
}

// Whether the fill gave less than three quarters of what the rates would have brought in its days.
fn falls_short_of(fill: Fill, rates: Rates) -> Bool {
  claim result == (100 * fill.liters < 75 * rates.inflow(fill.from, fill.to))

  4 * fill.liters < 3 * rates.inflow(fill.from, fill.to)
}
