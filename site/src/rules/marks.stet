// People who are marked by breaks. A break is known by its position in the chain.
import ./deed { Person }

pub type Marks { by_person: Map<Person, List<Size>> = Map() }
  claim every _, breaks in @by_person { breaks.size > 0 }

pub fn Marks.new() -> Marks {
  claim every person: Person { result.on(person).is_empty() }

  Marks {}
}

// The breaks that mark a person, for claims.
pub spec fn Marks.on(self, person: Person) -> [Size] {
  if @by_person.has(person) { @by_person[person] } else { [] }
}

pub fn Marks.of(self, person: Person) -> List<Size> {
  claim result == @on(person)

  @by_person.get(person) else []
}

pub fn Marks.people(self) -> List<Person> {
  claim every person: Person { result.has(person) == (@on(person).size > 0) }

  @by_person.keys()
}

pub fn Marks.add(edit self, people: [Person], breaks: [Size]) {
  claim every person: Person {
    is_union(@on(person), (old self).on(person), if people.has(person) { breaks } else { [] })
  }

  if breaks.is_empty() { return }
  for person in people { @by_person[person] = union(@of(person), breaks) }
}

pub fn Marks.clear(edit self, person: Person) {
  claim @on(person).is_empty()
  claim every other: Person { other == person or @on(other) == (old self).on(other) }

  _ = @by_person.swap_remove(person)
}

pub spec fn is_union(both: [Size], a: [Size], b: [Size]) -> Bool {
  both.is_empty() == (a.is_empty() and b.is_empty())
    and every item: Size { both.has(item) == (a.has(item) or b.has(item)) }
}

pub fn union(a: [Size], b: [Size]) -> List<Size> {
  claim is_union(result, a, b)

  var both: List<Size> = a
  for item in b {
    if not both.has(item) { both.push(item) }
  }

  both
}
