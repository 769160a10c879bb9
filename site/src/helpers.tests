import ./history { History }
import ./reading/record { Problem, Record }
import ./rules/deed { Deed }
import ./rules/helpers { Sketch, chain_of, sketched }
import ./samples { Sample }

pub fn accepted(text: Str) -> Record {
  :read(found) = record.read_record(text) else panic("it was refused: {refusals(text)}\n{text}")
  found
}

fn problems_in(text: Str) -> List<Problem> {
  :refused(found) = record.read_record(text) else return []
  found
}

// Each is a line's number and its reason, as in "3: This names no charge."
pub fn refusals(text: Str) -> List<Text> { problems_in(text).map(it => "{it.line}: {it.reason}") }

pub fn refused_lines(text: Str) -> List<Size> { problems_in(text).map(it => it.line) }

pub fn history_of(text: Str) -> History { History(accepted(text)) }

pub fn farm() -> History { history_of(Sample.santa_eulalia.text) }

pub fn person_named(history: History, name: Str) -> Size {
  history.names.find_where(it => it == name) else panic("nobody is called {name}")
}

// Ana and Bia start with a half each.
pub const halves = "T-1; 1/1/1930; title; ; Ana, Bia"

pub fn after_halves(lines: Str) -> Text { "{halves}\n{lines}" }

pub fn halves_then(lines: Str) -> History { history_of(after_halves(lines)) }

pub fn generated_history(sketches: [Sketch]) -> History { history_with(sketched(sketches)) }

pub fn history_with(take deeds: List<Deed>) -> History {
  for at in 0..deeds.size { deeds[at].entry.reference = "R-{at + 2}" }
  History(Record {
    property: "",
    place: "",
    hectares: none,
    names: ["Ana", "Rui", "Eva", "Ivo", "Lia"],
    title: chain_of([]).title,
    deeds,
  })
}

// Rui sells a half before he has it, and again once he does. This follows the halves.
pub const sold_twice = """
  R-2; 1/1/1940; sale; Rui; Eva; 1/2
  R-3; 1/1/1950; sale; Ana; Rui; 1/2
  R-4; 1/1/1960; sale; Rui; Ivo; 1/2
  """

// Here his first sale comes of an earlier break.
pub const sold_while_awaited = """
  R-2; 1/1/1940; sale; Ana; Rui; 3/4
  R-3; 1/1/1945; sale; Rui; Eva; 1/4
  R-4; 1/1/1950; sale; Bia; Rui; 1/2
  R-5; 1/1/1960; sale; Rui; Ivo; 1/4
  """

// R-4 depends on two breaks, since Bia kept the share of R-2 and never got that of R-3.
pub const twice_broken = """
  R-2; 1/1/1940; sale; Bia; Rui; 3/4
  R-3; 1/1/1950; sale; Ana; Bia; 3/4
  R-4; 1/1/1960; sale; Bia; Eva; all
  """

pub const divided_gift = """
  Property: Chácara
  T-1; 01/01/1950; title; ; Ana
  R-2; 01/01/1980; gift; Ana; Rui (2/3), Eva; 1/2
  """

pub const divided_gift_owners: List<Text> = ["Ana 1/2", "Rui 1/3", "Eva 1/6"]
