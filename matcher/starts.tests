import ./letters { letters_of }
import ./samples { packed }

// Returns the leaders' texts.
fn leaders_among(texts: [Text], typed: Str) -> List<Text>? {
  (spellings, summaries) = packed(texts)
  starts = Starts(spellings, summaries.addresses, summaries.first_letters)
  (try starts.leaders_for(letters_of(typed), proof_only(spellings))).map(
    spelling => "{spellings.text(spelling)}"
  )
}

const stands: List<Text> = List.filled_by(12, i => "Stand {20 - i}")

test "the leaders are the first places that start that way" {
  expect leaders_among(["Oslo"] + stands, each("s", "sta", "STAND")) == copy stands[..8]
  expect leaders_among(stands, "stand 1") == copy stands[1..9]
}

test "a whole name leads, wherever it's listed" {
  expect leaders_among(stands + ["Stan"], "stan") == ["Stan"] + stands[..7]
}

test "a start that few places share has no leaders" {
  expect leaders_among(stands, each("", "t", "stand 2", "stands")) is none
  expect leaders_among(stands[..7], "s") is none
}
