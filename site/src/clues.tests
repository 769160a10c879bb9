import ./helpers { history_of }
import ./samples { Sample }

fn clues(text: Str) -> List<Text?> {
  history = history_of(text)
  history.first_breaks().map(event => clue(history, event))
}

expect is_one_letter_off("teresa", each("tereza", "theresa", "teres"))
expect not is_one_letter_off("teresa", each("teresa", "thereza", ""))

test "a double sale and a misspelled name are pointed out" {
  expect clues(Sample.engenho_velho.text) == [
    "Their share had already gone by R-3.",
    "Could this be Luiz Cavalcanti, who was an owner then?",
    none,
  ]
}

test "so is a sale that comes before its purchase" {
  text =
    "T; 1/1/1900; title; ; Ana\nA; 1/1/1950; sale; Rui; Eva; 1/2\nB; 1/1/1950; sale; Ana; Rui; 1/2"
  expect clues(text) == ["They first receive a share afterward, by B."]
}
