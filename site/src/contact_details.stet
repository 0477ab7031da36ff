// How to reach the other person in an accepted stay, with a warning while they're disabled.
import ../../src/contact

// This doesn't say to pay until it has heard that the tenant isn't disabled.
pub view TenantContact(offer_id: Text, name: Str) {
  live reply = Server.contact.partner(offer_id)

  if @reply is some(some(tenant)) {
    if tenant.is_disabled {
      <p class="alert warning">"{disabled(name)} Hold any payment for this stay."</p>
      <p>"{name}'s address: " <MailLink address={tenant.email}/></p>
    } else {
      <p>"Settle the keys and the payment with {name}: " <MailLink address={tenant.email}/></p>
    }
  }
}

pub view GuestContact(offer_id: Text, name: Str) {
  live reply = Server.contact.partner(offer_id)

  if @reply is some(some(guest)) {
    <small><MailLink address={guest.email}/></small>
    if guest.is_disabled { <p class="alert warning">{disabled(name)}</p> }
  }
}

fn disabled(name: Str) -> Text { "Staff have disabled {name}'s account." }

view MailLink(address: Text) { <a class="contact" href="mailto:{address}">{address}</a> }
