// Sentences that several screens share.

pub const association = "Cardamom Hills Spice Association"

pub const tie_rule = "Of equal prices, the form that was lodged first wins. A changed form counts as lodged when it was changed."

pub const trial = "Trial: nothing here binds anyone"

pub const form_was_sent = "Your form was sent and may still be lodged."
