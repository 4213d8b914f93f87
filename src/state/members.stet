// The crew list, and whose PIN a command came with.
part of state

pub fn State.add_member(edit self, number: CrewNumber, member: Member) {
  claim identical(self, State { ..old self, members: @members })

  if @members.has(number) { fail Refusal.number_taken }
  @members.insert(number, member)
}

pub fn State.member(self, number: CrewNumber) -> Member {
  @members.get(number) else fail Refusal.no_such_member
}

fn State.is_active(self, number: CrewNumber) -> Bool {
  claim result == (@members.row(number) is some(member) and member.is_active)

  @members.get(number)?.is_active else false
}

// Returns the member as they now are.
pub fn State.set_detail(edit self, number: CrewNumber, detail: Detail, now: Moment) -> Member {
  // **A new minimum is that person's from now on. No other changes, and none before now.**
  claim every other: CrewNumber {
    every at: Moment {
      if succeeds and other == number and at >= now and detail is :minimum_rest(tenths) {
        @has_minimum_at(number, at, tenths)
      } else {
        @keeps_minimum(old self, other, at)
      }
    }
  }

  // **So is a new department.**
  claim every other: CrewNumber {
    every at: Moment {
      if succeeds and other == number and at >= now and detail is :department(department) {
        @has_department_at(number, at, department)
      } else {
        @keeps_department(old self, other, at)
      }
    }
  }

  // A new minimum changes nothing else that a call's line shows.
  claim if succeeds and detail is :minimum_rest(minimum_rest) {
    (old @members).row(number) is some(was)
      and @members.row(number) == Member { ..was, minimum_rest }
      and @members.differs_only_at(old @members, number)
  }

  claim @differs_only_in_members_and_histories(old self)

  var member = @member(number)
  match detail {
    :minimum_rest(_) =>
      history.record_change(edit @former_minimums, number, now, member.minimum_rest)
    :department(_) =>
      history.record_change(edit @former_departments, number, now, member.department)
    :name(_) | :head(_) | :active(_) => {}
  }

  member.set(detail)
  @members.put(number, member)
  member
}

pub fn State.set_pin_hash(edit self, number: CrewNumber, pin_hash: Text) {
  claim identical(self, State { ..old self, members: @members })

  @members.put(number, Member { ..@member(number), pin_hash })
}

// The PIN was checked before this change began, so the office may have replaced it since.
fn State.pin_holder(self, signer: RightPin) -> Member {
  member = @members.get(signer.number) else fail Refusal.wrong_pin
  if member.pin_hash != signer.pin_hash { fail Refusal.wrong_pin }
  member
}

fn State.signing_member(self, signer: RightPin) -> Member {
  member = @pin_holder(signer)
  if not member.is_active { fail Refusal.not_active }
  member
}

// ## What the claims mean

pub spec fn State.accepts(self, signer: RightPin) -> Bool {
  @members.row(signer.number) is some(member)
    and member.pin_hash == signer.pin_hash
    and member.is_active
}

pub spec fn State.has_minimum_at(
  self,
  number: CrewNumber,
  at: Moment,
  minimum: MinimumRest,
) -> Bool {
  @members.row(number) is some(member)
    and history.is_value_at(@former_minimums, number, at, member.minimum_rest, minimum)
}

// Whether the person's minimum rest at that time is still what it was in `before`.
pub spec fn State.keeps_minimum(self, before: State, number: CrewNumber, at: Moment) -> Bool {
  every minimum: MinimumRest {
    if before.has_minimum_at(number, at, minimum) { @has_minimum_at(number, at, minimum) }
  }
}

spec fn State.has_department_at(
  self,
  number: CrewNumber,
  at: Moment,
  department: Department,
) -> Bool {
  @members.row(number) is some(member)
    and history.is_value_at(@former_departments, number, at, member.department, department)
}

spec fn State.keeps_department(self, before: State, number: CrewNumber, at: Moment) -> Bool {
  every department: Department {
    if before.has_department_at(number, at, department) {
      @has_department_at(number, at, department)
    }
  }
}

pub spec fn State.differs_only_in_members_and_histories(self, other: State) -> Bool {
  identical(self, State {
    ..other,
    members: @members,
    former_minimums: @former_minimums,
    former_departments: @former_departments,
  })
}
