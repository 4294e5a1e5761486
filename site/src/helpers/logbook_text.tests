// Logbooks as they're saved. They're written out here, and not by the page's own encoder.

// The page's first versions named no cave, and the very first had no `is_unclear`.
pub fn saved_trip(
  cave: Int?,
  degrees_off: Int,
  guessed: Int,
  meters: Int,
  percent: Int,
  bends: Int = 2,
  is_unclear: Bool? = false,
) -> Text {
  seed = cave.map(number => "\"seed\":{number},") else ""
  mark = "\"degrees_off\":{degrees_off},\"guessed_meters\":{guessed},\"true_meters\":{meters}"
  doubt = is_unclear.map(answer => ",\"is_unclear\":{answer}") else ""
  felt = "\"percent\":{percent},\"explains_arrows\":true{doubt}"
  "\{{seed}\"bends\":{bends},\"marks\":[\{{mark}}],\"tendency\":\{{felt}}}"
}

// These are the figures of pointing straight behind in cave 7.
pub fn saved_miss(cave: Int) -> Text { saved_trip(cave, 82, 10, 18, 30) }

// `practiced` has the numbers of caves that were practiced at 2 bends.
pub fn saved_logbook(bends: Int, trips: [Text] = [], practiced: [Int] = []) -> Text {
  caves = practiced.map(seed => "\{\"seed\":{seed},\"bends\":2}").join(",")
  unlogged = if practiced.is_empty() { "" } else { ",\"practiced\":[{caves}]" }
  "\{\"bends\":{bends},\"log\":[{trips.join(",")}]{unlogged}}"
}

// This is a miss in cave 7, as it was saved before trips named their caves.
pub const old_logbook = `{"bends":2,"log":[{"bends":2,"marks":[{"degrees_off":82,"guessed_meters":10,"true_meters":18}],"tendency":{"percent":30,"explains_arrows":true,"is_unclear":false}}]}`

// The page would write these fields in another order, so a test can tell if it saved them again.
pub const missed_cave_7 = old_logbook.replace(`"marks"`, `"seed":7,"marks"`)

pub const cut_off_logbook = `{"bends":9,"log":[{"bends":8`

// removing.tests plays these trips, and other tests start from what that saves.
pub const four_trips = saved_logbook(3, trips: [
  saved_miss(7),
  saved_trip(8, 42, 18, 18, 52),
  saved_trip(11, 34, 20, 20, 62),
  saved_trip(9, 10, 25, 25, 82),
])
