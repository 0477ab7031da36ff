// The dates and the price, as the forms for an offer and a counter both ask for them.
import time { Date }
import ../../share/money { Price }
import ../../share/span { Span }
import ./layout { Field }

pub view StayFields(edit check_in: Date?, edit check_out: Date?, edit price: Price?) {
  <div class="pair">
    <Field label="Check-in" name="check_in" type="date" value={edit @check_in} required/>
    <Field label="Check-out" name="check_out" type="date" value={edit @check_out} required/>
  </div>
  <Field label="Total price ($)" name="price" inputmode="decimal" value={edit @price} required/>
}

// This is none until both dates are filled in, with a night between them.
pub fn typed_stay(check_in: Date?, check_out: Date?) -> Span? {
  Span.between(try check_in, try check_out)
}
