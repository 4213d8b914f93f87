// Decides whether someone will have had their minimum rest by their call.
import ./crew { Department }
import ./out_times { SignOut }

// In tenths of an hour.
pub type MinimumRest = Int where 1 <= it <= 999

pub const usual_minimum: MinimumRest = 100

// How long before an out time a wrap can be, and still have ended the same day.
const max_wrap_age = 12h

// What's on record about the time before one person's call.
pub data Turnaround {
  call: Moment,
  minimum: MinimumRest,
  out: SignOut?,           // their last sign-out
  wrap: Moment?,           // their department's last wrap
  previous_call: Moment?,  // when the day that they're resting from began
}

// It's unknown if the rest looks long enough, but a sign-out or a wrap may still shorten it.
pub type Verdict = short | unknown | rested

// Returns none if there's neither a sign-out nor a wrap.
pub fn Turnaround.rest_start(self) -> Moment? {
  // **Rest starts at the later of the sign-out and the wrap, never the earlier.**
  claim if @out is some(out) { result is some(start) and start >= out.out_at }
  claim if @wrap is some(wrap) { result is some(start) and start >= wrap }
  claim result == @out?.out_at or result == @wrap

  out = @out?.out_at else return @wrap
  wrap = @wrap else return out
  max(out, wrap)
}

pub fn Turnaround.rests_from_sign_out(self) -> Bool {
  @out is some(out) and @rest_start() == out.out_at
}

pub fn Turnaround.rest_end(self) -> Moment? {
  // **Someone is short exactly when their call comes before the end of their rest.** That leaves
  // out a call at the very last Moment, some 18,000 years from now, where the sum is clamped.
  claim if @call.micros() < 1 << 59 {
    (@verdict() is :short) == (result is some(end) and @call < end)
  }

  claim (result is none) == (@rest_start() is none)
  claim if @rest_start() is some(start) and result is some(end) {
    end.micros() == min(start.micros() + @minimum * 360_000_000, 1 << 59)
  }

  (try @rest_start()) + 6m * @minimum
}

// A sign-out from before the previous call didn't end that day, even if it was rounded up past it.
pub fn Turnaround.lacks_sign_out(self) -> Bool { not is_since(@out?.signed_at, @previous_call) }

// A wrap long before the sign-out ended an earlier day. One long after it may just mean a day off.
pub fn Turnaround.lacks_wrap(self) -> Bool {
  if @out is some(out) and @wrap is some(wrap) and out.out_at - wrap > max_wrap_age { return true }
  not is_since(@wrap, @previous_call)
}

// Returns the department whose wrap counts, for someone who is now in `present`.
pub fn wrap_department(out: SignOut?, previous_call: Moment?, present: Department) -> Department {
  if is_since(out?.signed_at, previous_call) { out?.department else present } else { present }
}

fn is_since(event: Moment?, previous_call: Moment?) -> Bool {
  at = event else return false
  at > (previous_call else return true)
}

pub fn Turnaround.verdict(self) -> Verdict {
  // **Someone is short exactly when their call is too soon after their sign-out or the wrap.**
  claim (result is :short) == (@is_too_soon_after(@out?.out_at) or @is_too_soon_after(@wrap))

  // **Otherwise they're rested exactly when both are on record, and aren't from an earlier day.**
  claim if result is not :short { (result is :rested) == @has_both_records() }

  if @rest_start() is some(start) and @call - start < 6m * @minimum { return :short }
  if @lacks_sign_out() or @lacks_wrap() { :unknown } else { :rested }
}

// Whether two versions of one call would have the same line, which decides the line's note about
// fixes. So it has to compare the verdict and just what `replies.explain` shows. The call's time
// and minimum are the same in both.
pub fn Turnaround.reads_like(self, other: Turnaround) -> Bool {
  @verdict() == other.verdict()
    and @rest_start() == other.rest_start()
    and @rests_from_sign_out() == other.rests_from_sign_out()
    and @lacks_sign_out() == other.lacks_sign_out()
    and @lacks_wrap() == other.lacks_wrap()
}

pub spec fn Turnaround.is_too_soon_after(self, event: Moment?) -> Bool {
  event is some(at) and @call.micros() < at.micros() + @minimum * 360_000_000
}

pub spec fn Turnaround.has_both_records(self) -> Bool {
  @out is some(out)
    and @wrap is some(wrap)
    and out.out_at.micros() - wrap.micros() <= 43_200_000_000  // 12 hours
    and if @previous_call is some(previous) { out.signed_at > previous and wrap > previous }
}
