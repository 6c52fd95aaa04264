// Links that ring a customer, or write to them.
import icons { Icon }
import ../rules/book { Contact }

// It's in French, for the customer to read, and can be changed before it's sent.
fn reminder(contact: Contact) -> Text {
  "Bonjour {contact.name}, votre fosse sera sans doute bientôt pleine. Souhaitez-vous une vidange ?"
}

pub view CallLink(contact: Contact, is_primary: Bool = false) {
  if Href.tel(contact.phone) is some(to) {
    <a
      class="button"
      class.primary={is_primary}
      href={to}
      aria-label="Call {contact.name} on {contact.phone}"
    >
      <Icon name={icons.phone}/>{contact.phone}
    </a>
  } else {
    <span class="muted">"No phone number"</span>
  }
}

pub view TextLink(contact: Contact) {
  if not contact.phone.is_empty() and Href.sms(contact.phone, reminder(contact)) is some(to) {
    <a class="button" href={to}><Icon name={icons.message_square}/>"Text a reminder"</a>
  }
}
