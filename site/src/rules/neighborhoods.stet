// Which spellings are one neighborhood. An *area* is the text that they all come down to.
import text_search
import unicode
import ./book { Book }

// "Médina" and " medina" are one neighborhood, and so are "Grand Yoff" and "Grand-Yoff".
pub fn area_of(neighborhood: Str) -> Text {
  text_search.fold(unicode.trim(neighborhood)).replace("-", " ").words().list().join(" ")
}

pub fn of(saved: Book) -> List<Text> {
  var found = Set<Text>()
  for customer in saved.customers { found.add(customer.contact.neighborhood) }
  var names = List<Text>()
  for name in found { names.push(name) }
  names.sorted_by(name => area_of(name))
}

// A neighborhood's name as the book already spells it, if it does.
pub fn spelling_of(typed: Str, saved: Book) -> Text {
  of(saved).first_where(known => area_of(known) == area_of(typed)) else unicode.trim(typed)
}
