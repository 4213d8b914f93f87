// Times are hours from the start of Monday, and each post is the wrap's time and when it was
// posted.
fn posts_at(times: [(Int, Int)]) -> List<Post> {
  List.filled_by(times.size, number => {
    Post { number, at: hour(times[number].0), posted_at: hour(times[number].1) }
  })
}

fn standing_hour(times: [(Int, Int)], call: Int) -> Int? {
  standing(posts_at(times), hour(call)).map(at => at.seconds() / 3_600)
}

fn hour(count: Int) -> Moment { Moment.from_seconds(3_600 * count) }

test "there's no wrap until one has happened or been posted" {
  expect standing_hour([], 31) is none
  expect standing_hour([(32, 32)], 31) is none
  expect standing_hour([(31, 32)], 31) == 31
  expect standing_hour([(32, 31)], 31) == 32
}

test "a post corrects one that's within 12 hours of it, either way" {
  expect standing_hour([(23, 12), (11, 13)], 31) == 11
  expect standing_hour([(11, 12), (23, 13)], 31) == 23
  expect standing_hour([(23, 12), (10, 13)], 31) == 23
}

test "a wrap can be corrected after another day's has been posted" {
  expect standing_hour([(47, 36), (19, 37), (42, 42)], 55) == 42
  expect standing_hour([(21, 21), (43, 36), (19, 37)], 31) == 19
}

test "the wrap after a call doesn't correct the one before it" {
  expect standing_hour([(26, 26), (37, 37)], 33) == 26
}

test "a post replaces those up to 12 hours from it, earlier first, in whatever order they came" {
  posts = posts_at([(31, 30), (7, 30)])
  expect replaced_by(posts, hour(19)) == [hour(7), hour(31)]
  expect replaced_by(posts, hour(19) + 1m) == [hour(31)]
  expect replaced_by(posts, hour(31)) == []
}
