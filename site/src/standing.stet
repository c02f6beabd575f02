// Where a buyer's form stands. It's worked out here, once, for every part of the form to read.
import ./sending { Sender }

// A form that was sent may or may not be lodged, so then nothing is said of the one before it.
pub type Status = blank | begun | lodged(at: Moment) | changed(at: Moment) | sent(from: Sender)

table status_of(sender: Sender?, lodged_at: Moment?, is_changed: Bool) -> Status {
  some(from) | _        | _     => :sent(from)
  none       | none     | false => :blank
  none       | none     | true  => :begun
  none       | some(at) | false => :lodged(at)
  none       | some(at) | true  => :changed(at)
}

// What the form's main button lodges.
pub type Lodging = first_form | changes | nothing

pub data Standing {
  status: Status,
  may_bid: Bool,      // It's false once she has another role, when she can still withdraw her form.
  lodging: Lodging,   // It lasts while her form is in doubt, so that she can lodge it again.
  pins_button: Bool,  // On a phone, that button stays in sight.
}

// `is_changed` is whether this page's figures differ from those that the server last sent it.
pub fn Standing.of(
  lodged_at: Moment?,
  is_changed: Bool,
  sender: Sender?,
  may_bid: Bool,
) -> Standing {
  // If she has typed her earlier figures back since sending, those have to be lodged again too.
  has_own_figures = is_changed or sender == :this_page
  Standing {
    status: status_of(sender, lodged_at, is_changed),
    may_bid,
    lodging: match lodged_at {
      none => :first_form
      some(_) => if has_own_figures and may_bid { :changes } else { :nothing }
    },
    pins_button: has_own_figures,
  }
}
