// Works out which of a department's posted wraps count.

// One wrap that a head posted. A department's posts are numbered in the order that they were made.
pub data Post { number: Int, at: Moment, posted_at: Moment }

// Two wraps that are further apart than this are taken to end different days.
const same_day = 12h

// A wrap is a record and not a forecast, so it can't be posted for further ahead than this.
pub const max_ahead = 2h

// How far from now a wrap can be, either way, as it's posted or taken back.
pub const max_distance = 24h

// A wrap belongs before a call if it happened by then, or was posted by then.
fn Post.is_before(self, call: Moment) -> Bool { @at <= call or @posted_at <= call }

fn Post.corrects(self, other: Post) -> Bool {
  @number > other.number and (@at - other.at).abs() <= same_day
}

// Returns the latest wrap before the call that wasn't corrected. That needn't be the last to be
// posted, since a head may post yesterday's wrap after today's.
pub fn standing(posts: [Post], call: Moment) -> Moment? {
  claim every post in posts {
    if stands(posts, post, call) { result is some(at) and at >= post.at }
  }

  claim if result is some(at) {
    any post in posts { post.at == at and stands(posts, post, call) }
  }

  // Going from the newest, few posts are late enough to need a search for a correction.
  var latest: Moment? = none
  for post in reverse posts {
    if latest is some(at) and post.at <= at { continue }
    if stands(posts, post, call) { latest = post.at }
  }

  latest
}

fn stands(posts: [Post], post: Post, call: Moment) -> Bool {
  post.is_before(call) and not posts.any(later => later.corrects(post) and later.is_before(call))
}

// Whether a later day than the one that ends at `at` has already wrapped.
pub fn is_too_old(posts: [Post], at: Moment, now: Moment) -> Bool {
  posts.any(post => post.at <= now and post.at - at > same_day and stands(posts, post, now))
}

// Returns the other times that are still standing, and that a new post for `at` corrects, from the
// earliest.
pub fn replaced_by(posts: [Post], at: Moment) -> List<Moment> {
  near = posts.filter(post => post.at != at and (post.at - at).abs() <= same_day)

  // A correction is usually among the newest posts.
  uncorrected = near.filter(post => posts.find_last_where(later => later.corrects(post)) is none)
  uncorrected.map(post => post.at).sorted()
}
