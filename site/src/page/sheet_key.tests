import ../helpers { look }
import ./words

fn spelled(hair: Hair) -> Text {
  letters(hair).map(letter => Text(words.letter(letter.section))).sorted().join("")
}

test "each tendril has a letter of its own" {
  expect spelled(look("Confluence")) == "ABCC"
  expect spelled(look("Ballerina")) == "ABB"
  expect spelled(look("Harvest Crown")) == "ABCC"
}
