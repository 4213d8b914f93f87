// Posts a department's wrap, and takes one back.
part of state

// Returns every wrap that the department has posted and not taken back, from the oldest.
pub fn State.posts(self, department: Department) -> List<Post> {
  claim @has_just_these_posts(department, result)

  @wraps.all().under(department).to_list().filter_map(((key, wrap)) => {
    if @unwraps.has(key) { return none }
    Post { number: key.1, at: wrap.at, posted_at: wrap.posted_at }
  })
}

fn State.department_headed_by(self, signer: RightPin) -> Department {
  member = @signing_member(signer)
  if not member.is_head { fail Refusal.not_head }
  member.department
}

pub data PostedWrap { department: Department, replaced: List<Moment> }

pub fn State.post_wrap(edit self, signer: RightPin, at: Moment, now: Moment) -> PostedWrap {
  // **Only a head can post a wrap. It's saved as given, as their own department's newest post.**
  claim if succeeds {
    @accepts(signer) and @heads(signer.number, result.department)
  }

  claim if succeeds {
    any n: Int {
      @wraps.row((result.department, n)) == Wrap { at, posted_at: now, posted_by: signer.number }
        and @wraps.differs_only_at(old @wraps, (result.department, n))
        and every other: Int {
          if other >= n { (old @wraps).row((result.department, other)) is none }
        }
    }
  }

  claim identical(self, State { ..old self, wraps: @wraps })

  // A head's wrap for the last day or the next 2 hours is accepted, unless a later day has already
  // wrapped.
  claim every department: Department {
    if @accepts(signer)
        and @heads(signer.number, department)
        and -24h <= at - now <= 2h
        and every n: Int {
          if (old self).live_wrap(department, n) is some(wrap) {
            wrap.at > now or wrap.at - at <= 12h
          }
        } {
      succeeds
    }
  }

  department = @department_headed_by(signer)
  if at - now > wraps.max_ahead { fail Refusal.wrap_ahead }
  if now - at > wraps.max_distance { fail Refusal.wrap_too_far }

  // A head who posts a wrap for a day before one that has ended has probably mistyped it.
  posts = @posts(department)
  if wraps.is_too_old(posts, at, now) { fail Refusal.wrap_too_old }

  // A post that was taken back keeps its number.
  next = (@wraps.all().under(department).keys().map(key => key.1).max() else -1) + 1
  @wraps.insert((department, next), Wrap { at, posted_at: now, posted_by: signer.number })
  PostedWrap { department, replaced: wraps.replaced_by(posts, at) }
}

// Returns the department whose wrap it was.
pub fn State.take_back_wrap(edit self, signer: RightPin, at: Moment, now: Moment) -> Department {
  // **Only a head can take back a wrap. Every post of their own department's for that time goes,
  // and no other.**
  claim if succeeds { @accepts(signer) and @heads(signer.number, result) }
  claim every department: Department {
    every n: Int {
      is_named = succeeds
        and @heads(signer.number, department)
        and (old self).live_wrap(department, n)?.at == at
      @unwraps.row((department, n))
        == if is_named {
          some(Unwrap { taken_back_at: now, taken_back_by: signer.number })
        } else {
          (old @unwraps).row((department, n))
        }
    }
  }

  claim identical(self, State { ..old self, unwraps: @unwraps })

  // It's accepted exactly when that's within a day of now, and there's such a post left.
  claim every department: Department {
    if @accepts(signer) and @heads(signer.number, department) {
      has_post = any n: Int { (old self).live_wrap(department, n)?.at == at }
      succeeds == ((at - now).abs() <= 24h and has_post)
    }
  }

  department = @department_headed_by(signer)
  if (at - now).abs() > wraps.max_distance { fail Refusal.wrap_too_far }

  posts = @posts(department).filter(post => post.at == at)
  if posts.is_empty() { fail Refusal.no_such_wrap }
  unwrap = Unwrap { taken_back_at: now, taken_back_by: signer.number }
  for done, post in posts {
    invariant every other: Department {
      every n: Int {
        is_named = other == department and posts[..done].any(it => it.number == n)
        @unwraps.row((other, n))
          == if is_named { some(unwrap) } else { (old @unwraps).row((other, n)) }
      }
    }

    @unwraps.insert((department, post.number), unwrap)
  }

  department
}

// ## What the claims mean

pub spec fn State.heads(self, number: CrewNumber, department: Department) -> Bool {
  @members.row(number) is some(member) and member.is_head and member.department == department
}

// The department's post with this number, or none if there's none or it was taken back.
pub spec fn State.live_wrap(self, department: Department, n: Int) -> Wrap? {
  if @unwraps.row((department, n)) is none { @wraps.row((department, n)) } else { none }
}

pub spec fn State.has_just_these_posts(self, department: Department, posts: [Post]) -> Bool {
  are_all_saved = every post in posts {
    @live_wrap(department, post.number) is some(wrap)
      and wrap.at == post.at
      and wrap.posted_at == post.posted_at
  }

  are_all_saved and every n: Int {
    if @live_wrap(department, n) is not none {
      any post in posts { post.number == n }
    }
  }
}

pub spec fn State.is_without_taken_back_wraps(self, other: State) -> Bool {
  identical(self, State { ..other, wraps: @wraps, unwraps: @unwraps })
    and every key: (Department, Int) {
      @unwraps.row(key) is none
        and @wraps.row(key)
          == if other.unwraps.row(key) is none { other.wraps.row(key) } else { none }
    }
}
