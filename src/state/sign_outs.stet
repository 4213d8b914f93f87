// Saves a sign-out, and finds a person's out times.
part of state

// Returns who signed out.
pub fn State.sign_out(edit self, signer: RightPin, record: SignOut) -> Member {
  // **A sign-out is accepted exactly when its PIN is an active member's, and is then on record.**
  claim succeeds == @accepts(signer)
  spec out_key = (signer.number, record.out_at)
  claim if succeeds {
    @members.row(signer.number) is some(member)
      and @sign_outs.row(out_key) is some(saved)
      and saved == ((old @sign_outs).row(out_key) else record.with_department(member.department))
  }

  claim every other: (CrewNumber, Moment) {
    if other != out_key { @sign_outs.row(other) == (old @sign_outs).row(other) }
  }

  claim identical(self, State { ..old self, sign_outs: @sign_outs })

  member = @signing_member(signer)
  key = (signer.number, record.out_at)
  if not @sign_outs.has(key) {
    @sign_outs.insert(key, record.with_department(member.department))
  }

  member
}

// Returns a person's out times from `start` up to, but not including, `end`.
pub fn State.out_times(self, number: CrewNumber, start: Moment, end: Moment) -> List<OutTime> {
  // **Each of their own sign-outs is there, whatever has been struck.**
  claim every at: Moment {
    if start <= at < end and @sign_outs.row((number, at)) is some(record) {
      any time in result { time.at == record.out_at and time.source is none }
    }
  }

  own = @sign_outs.all().from((number, start)).before((number, end)).values()
  agreed = @changes(number, :agreed)
  fixes.out_times(
    own.map(row => row.out_at),
    agreed.filter(((_, change)) => start <= change.at() < end),
  )
}
