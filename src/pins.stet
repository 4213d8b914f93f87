// The only module that can read a PIN. Others can pass one around, but can't print, log or save it.
import error
import logging
import net
import server/account
import server/credentials
import ./crew { CrewNumber }
import ./refusal { Refusal }

// A PIN is longer than any number that the server shows, so one that's typed in the wrong place is
// refused, and never repeated.
const min_digits = 6
const max_digits = 12

sealed Hidden

pub type Pin { digits: Hidden<Text> }

pub fn parse(word: Str) -> Pin? {
  // **Every PIN is one that `may_be_in` finds,** so no name or department can hold it.
  claim if result is not none { has_digits(word.bytes, 0, 6) }

  if not (min_digits <= word.size <= max_digits and is_all_digits(word)) { return none }
  digits: Text = word
  Pin { digits: Hidden(digits) }
}

// Whether there's a run of digits in the text that's long enough to be a PIN.
pub fn may_be_in(text: Str) -> Bool {
  claim result == any start in 0..text.size { has_digits(text.bytes, start, start + 6) }

  var run = 0
  for done, byte in text.bytes {
    invariant run < min_digits and has_digits(text.bytes, done - run, done)
    invariant run == done or not text.bytes[done - run - 1].is_digit()

    run = if byte.is_digit() { run + 1 } else { 0 }
    if run == min_digits { return true }
  }

  false
}

spec fn has_digits(bytes: [u8], start: Int, end: Int) -> Bool {
  0 <= start and end <= bytes.size and every i in start..end { bytes[i].is_digit() }
}

fn is_all_digits(word: Str) -> Bool { word.bytes.all(byte => byte.is_digit()) }

// Returns a slow, salted hash, which is all that's saved of a PIN.
pub fn Pin.hash(self) -> Text {
  account.hash(reveal @digits) catch error.Error(e) {
    logging.error("can't hash a PIN", [("error", "{e}")])
    fail Refusal.not_saved
  }
}

// Shows that a client gave the PIN that matches this hash.
pub check RightPin { pub number: CrewNumber, pub pin_hash: Text }

// `pin_hash` is none if nobody has that number, which takes as long and fails in the same way as a
// wrong PIN. The library slows down a client that keeps guessing.
pub fn Pin.check(self, socket: net.Conn, number: CrewNumber, pin_hash: Text?) -> RightPin {
  claim if succeeds { account.authenticate_conn returned :known(_) }
  claim if succeeds {
    result.number == number and pin_hash == some(result.pin_hash)
  }

  attempt = credentials.wrap_password("{number}", reveal @digits)
  match account.authenticate_conn(socket, attempt, name => some((name, try pin_hash, 0))) {
    :known(_) => RightPin { number, pin_hash: pin_hash else panic("a PIN matched no hash") }
    :down | :failed(_) => fail Refusal.cannot_check
    :bad | :bad_with_reason(_) | :unknown | :expired => fail Refusal.wrong_pin
  }
}
