import ./history { History }
import ./reading/record { Record }
import ./rules/deed { Deed }
import ./rules/helpers { Sketch, chain_of, sketched }
import ./samples { Sample }

pub fn history_of(text: Str) -> History {
  history.read_history(text) else panic("the record couldn't be read")
}

pub fn farm() -> History { history_of(Sample.santa_eulalia.text) }

pub fn person_named(history: History, name: Str) -> Size {
  history.names.find_where(it => it == name) else panic("nobody is called {name}")
}

// Ana and Bia start with a half each.
pub fn halves_then(deeds: Str) -> History {
  history_of("T-1; 1/1/1930; title; ; Ana, Bia\n{deeds}")
}

pub fn generated_history(sketches: [Sketch]) -> History { history_with(sketched(sketches)) }

pub fn history_with(take deeds: List<Deed>) -> History {
  for at in 0..deeds.size { deeds[at].entry.reference = "R-{at + 2}" }
  History(Record {
    property: "",
    place: "",
    hectares: none,
    names: ["Ana", "Rui", "Eva", "Ivo", "Lia"],
    title: chain_of([]).title,
    deeds,
  })
}

// Rui sells a half before he has it, and again once he does. This follows halves_then's title.
pub const sold_twice = """
  R-2; 1/1/1940; sale; Rui; Eva; 1/2
  R-3; 1/1/1950; sale; Ana; Rui; 1/2
  R-4; 1/1/1960; sale; Rui; Ivo; 1/2
  """

// Here his first sale comes of an earlier break.
pub const sold_while_awaited = """
  R-2; 1/1/1940; sale; Ana; Rui; 3/4
  R-3; 1/1/1945; sale; Rui; Eva; 1/4
  R-4; 1/1/1950; sale; Bia; Rui; 1/2
  R-5; 1/1/1960; sale; Rui; Ivo; 1/4
  """
