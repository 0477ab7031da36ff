// A link to write to the other person in an accepted stay.
import ../../src/contact

pub view ContactLink(offer_id: Text) {
  live reply = Server.contact.email(offer_id)

  if @reply is some(some(address)) { <a class="contact" href="mailto:{address}">{address}</a> }
}
