// The only module that can read a PIN. Others can pass one around, but can't print, log or save it.
import error
import logging
import server/account
import ./refusal { Refusal }

// A PIN is longer than any number that the server shows, so one that's typed in the wrong place is
// refused, and never repeated.
const min_digits = 6
const max_digits = 12

sealed Hidden

pub type Pin { digits: Hidden<Text> }

pub fn parse(word: Str) -> Pin? {
  if not (min_digits <= word.size <= max_digits and is_all_digits(word)) { return none }
  digits: Text = word
  Pin { digits: Hidden(digits) }
}

// Whether there's a run of digits in the text that's long enough to be a PIN.
pub fn may_be_in(text: Str) -> Bool {
  var run = 0
  for byte in text.bytes {
    run = if byte.is_digit() { run + 1 } else { 0 }
    if run == min_digits { return true }
  }

  false
}

fn is_all_digits(word: Str) -> Bool { word.bytes.all(byte => byte.is_digit()) }

// Returns a slow, salted hash, which is all that's saved of a PIN.
pub fn Pin.hash(self) -> Text {
  account.hash(reveal @digits) catch error.Error(e) {
    logging.error("can't hash a PIN", [("error", "{e}")])
    fail Refusal.not_saved
  }
}
