// The form of a payment's id, which a person's name shares.

// With a space or a hidden character, two different ones could look alike. That would split one
// payment's evidence in two, or let one person pass for two.
pub type Identifier = Text where not it.is_empty() and it.bytes.all(byte => byte is '!'..='~')

pub type PaymentId = Identifier

// The text that was given as an id isn't a `PaymentId`.
pub data InvalidId {}

InvalidId is Shown {
  fn text(self) -> Text {
    "a payment's id should be made of ASCII letters, digits or punctuation"
  }
}

pub fn checked_id(id: Str) -> PaymentId fails InvalidId { PaymentId.of(id) else fail InvalidId {} }
