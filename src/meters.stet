// Lengths as people write them. They're meters in text, and micrometers everywhere else.

pub type Meters = Decimal(6)

// Reads a number that's a whole number of micrometers.
pub fn read_exact(word: Str) -> Int? { Meters.read(word)?.units }

// Reads a number to the nearest micrometer, since other programs often print more places.
pub fn read_rounded(word: Str) -> Int? {
  read_exact(word) else Meters.from_float(try word.to_float(), :half_up)?.units
}

// Always has six places, so that columns of points line up.
pub fn fixed(micrometers: Int) -> Text { Meters.units(micrometers).text() }

pub fn short(micrometers: Int) -> Text { fixed(micrometers).without_trailing_zeros() }

test read_rounded {
  "12"            => 12_000_000
  "+0.25"         => 250_000
  "1.00000049999" => 1_000_000
  "1.9999995"     => 2_000_000
  "-0.0000005"    => -1
  "1.0000001x"    => none
  "1,5"           => none
  "1e3"           => 1_000_000_000
  "1.2345678e-05" => 12
  "nan"           => none
  ""              => none
  "1e13"          => none
}

expect read_exact("0.0000001") is none
expect read_exact("30.00000000") == 30_000_000

test "a printed length reads back the same" (micrometers: Int) {
  expect read_exact(fixed(micrometers)) == micrometers
  expect read_exact(short(micrometers)) == micrometers
}
