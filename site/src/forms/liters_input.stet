// A field for liters, which also takes thousands that are set off by a space.
import unicode

// Takes out any spaces between thousands once the entry is finished, so that the form can read it
// as it does any other number.
pub view LitersInput(liters: Int?, ...input) {
  var typed: Text? = none
  live text = @typed else (liters.map(it => "{it}") else "")

  <input
    inputmode="numeric"
    value={@text}
    on.input={@typed = value}
    on.change={if without_thousands_spaces(value) is some(digits) { @typed = digits }}
    ...
  />
}

// Gives "3000" for "3 000", and none for anything that isn't written in that way.
fn without_thousands_spaces(typed: Str) -> Text? {
  spaced =
    unicode.trim(typed).replace("\u{a0}", " ").replace("\u{202f}", " ").replace("\u{2009}", " ")
  groups = spaced.split(' ').list()
  is_grouped = groups.size > 1
    and groups[0].size <= 3
    and groups[1..].all(it => it.size == 3)
    and groups.all(it => it.parse_digits(10) is not none)
  if is_grouped { groups.join("") } else { none }
}
