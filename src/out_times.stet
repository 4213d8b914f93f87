// Rounds a sign-out up to the next tenth of an hour.
import zone { OffsetSeconds }
import server/store
import ./crew { Department }

pub type SignOut {
  pub readonly signed_at: Moment,  // when it really happened
  pub readonly out_at: Moment,     // the out time on record
  // The department that they were in. Earlier releases didn't save it.
  pub readonly department: Department? = none,
}
  // **An out time is never earlier than the real one, and is less than six minutes later.**
  claim 0 <= @out_at.micros() - @signed_at.micros() < 360_000_000

pub SignOut is store.Row

// The tenths are those on the local clock, which is `offset` ahead of UTC. They differ from UTC's
// in a zone such as Nepal's.
pub fn SignOut.new(signed_at: Moment, offset: OffsetSeconds) -> SignOut {
  require time_is_in_range(signed_at)
  claim result.signed_at == signed_at

  // **An out time is on a tenth, and a time that's already on one stays put.**
  claim result.is_rounded_for(offset)

  shift = Duration.from_seconds(offset)
  SignOut { signed_at, out_at: (signed_at + shift).round_up(6m) - shift }
}

pub fn SignOut.with_department(self, department: Department) -> SignOut {
  claim result.signed_at == @signed_at and result.out_at == @out_at
  claim result.department == department

  SignOut { ..self, department }
}

// Arithmetic on a Moment is clamped some 18,000 years from 1970, so stay well inside that.
fn time_is_in_range(time: Moment) -> Bool { time.micros().abs() <= 1 << 58 }

pub spec fn SignOut.is_rounded_for(self, offset: Int) -> Bool {
  is_on_a_tenth(@out_at, offset) and if is_on_a_tenth(@signed_at, offset) { @out_at == @signed_at }
}

spec fn is_on_a_tenth(time: Moment, offset: Int) -> Bool {
  (time.micros() + offset * 1_000_000) % 360_000_000 == 0
}
