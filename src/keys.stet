// The key for each contact.
import ./head { Contact }

pub fn letter(contact: Contact) -> Char {
  match contact {
    :short => 'j'
    :medium => 'k'
    :long => 'l'
  }
}

// Digits are for keyboards on which those letters aren't side by side.
pub table contact(key: Char) -> Contact? {
  'j' or 'J' or '1'        => :short
  'k' or 'K' or '2' or ' ' => :medium
  'l' or 'L' or '3'        => :long
  else                     => none
}

expect contact(letter(:short)) == :short
expect contact(letter(:medium)) == :medium
expect contact(letter(:long)) == :long
