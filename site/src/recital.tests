import ./charge_model { FewPlannedLines, cast, modeled }
import ./helpers { halves, halves_then, history_of }

fn last_report(history: History) -> Text {
  last = history.last_stop()
  report(history, last.number, last.entry.day())
}

test "the denominator may be larger than any one share's, and hectares are rounded" {
  history =
    history_of("Area: 100 ha\nT-1; 1/1/1930; title; ; Ana (1/6), Bia (1/10), Caio (1/15), Davi")
  expect last_report(history) == """
    Unnamed property: owners at the end of 1 Jan 1930
    Davi: 20/30, ≈66.67 ha
    Ana: 5/30, ≈16.67 ha
    Bia: 3/30, 10 ha
    Caio: 2/30, ≈6.67 ha
    Total: 30/30, 100 ha
    """
}

test "contested owners are marked, and a claim on paper is in neither the list nor the denominator" {
  history = history_of("""
    Area: 90 ha
    {halves}
    R-2; 1/1/1940; sale; Ana; Rui; 5/7
    R-3; 1/1/1950; gift; Ana; Eva; 1/8
    """)

  expect last_report(history) == """
    Unnamed property: owners at the end of 1 Jan 1950
    Bia: 4/8, 45 ha
    Ana: 3/8, 33.75 ha (contested)
    Eva: 1/8, 11.25 ha (contested)
    Total: 8/8, 90 ha
    """
}

test "the denominator stays exact beyond 64 bits" {
  history = halves_then("""
    R-2; 1/1/1940; sale; Ana; Rui; 1/1000000000000
    R-3; 1/1/1950; sale; Bia; Eva; 1/999999999999
    """)

  whole = "999999999999000000000000"
  expect last_report(history) == """
    Unnamed property: owners at the end of 1 Jan 1950
    Ana: 499999999998500000000001/{whole}
    Bia: 499999999998500000000000/{whole}
    Eva: 1000000000000/{whole}
    Rui: 999999999999/{whole}
    Total: {whole}/{whole}
    """
}

test "the denominator falls again when shares are gathered, and a rounded area says so" {
  history = history_of("""
    Area: 12.3456 ha
    T-1; 1/1/1930; title; ; Ana (6/7), Bia
    R-2; 1/1/1940; sale; BIA; ana; all
    """)

  expect last_report(history) == """
    Unnamed property: owners at the end of 1 Jan 1940
    Ana: 1/1, ≈12.35 ha
    Total: 1/1, ≈12.35 ha
    """
}

test "a charge can be the moment partway through a day" {
  history = halves_then("""
    R-2; 1/1/1940; sale; Bia; Rui; 3/4
    R-3; 1/1/1940; mortgage; Ana; Banco Sul; 1/7
    R-4; 1/1/1940; sale; Ana; Rui; 1/3
    """)

  expect report(history, 2, history.stops[2].entry.day()) == """
    Unnamed property: owners after R-3, on 1 Jan 1940
    Ana: 1/2
      Mortgage R-3 to Banco Sul, on 1/7 of the property
    Bia: 1/2 (contested)
    Total: 2/2
    """
}

test "each owner has their own part of each charge, in lowest terms and in the order taken" {
  history = history_of("""
    Area: 90 ha
    {halves}
    R-2; 1/1/1935; usufruct; ; Olga; all
    R-3; 1/1/1940; sale; Ana; Rui; 5/7
    R-4; 1/1/1945; mortgage; Ana; Banco Sul; 1/7
    R-5; 1/1/1950; gift; Ana; Eva; 1/8
    """)

  expect last_report(history) == """
    Unnamed property: owners at the end of 1 Jan 1950
    Bia: 4/8, 45 ha
      Usufruct R-2 to Olga, on 1/2 of the property
    Ana: 3/8, 33.75 ha (contested)
      Usufruct R-2 to Olga, on 3/8 of the property
      Mortgage R-4 to Banco Sul, on 3/28 of the property
    Eva: 1/8, 11.25 ha (contested)
      Usufruct R-2 to Olga, on 1/8 of the property
      Mortgage R-4 to Banco Sul, on 1/28 of the property
    Total: 8/8, 90 ha
    """
}

test "a part of 1 is on the whole property, and a charge that lies on no share has no line" {
  history = history_of("""
    T-1; 1/1/1930; title; ; Ana
    R-2; 1/1/1940; mortgage; ; Banco Sul; all
    R-3; 1/1/1941; attachment; Rui; Caio; all
    """)

  expect last_report(history) == """
    Unnamed property: owners at the end of 1 Jan 1941
    Ana: 1/1
      Mortgage R-2 to Banco Sul, on the whole property
    Total: 1/1
    """
}

// The first multiple of each denominator in turn that the next one goes into.
fn least_denominator(shares: [Fraction]) -> Nat {
  var least = Nat.from_u64(1)
  for share in shares {
    step = least
    while least.div_rem(share.denominator)?.remainder != Nat.zero() { least = least.add(step) }
  }

  least
}

test "at every stop, the text has a plain model's shares and charges, over the least denominator" (
  lines: FewPlannedLines,
) {
  model = modeled(lines)
  history = halves_then(model.text)
  for stop in history.stops {
    plain = model.stops[stop.number]
    least = least_denominator(plain.shares)
    var expected = List<Text>()
    for owner in history.owners_at(stop.number) {
      person = cast.find(owner.name) else panic("who's that?")
      numerator = plain.shares[person].times(Fraction(least, Nat.from_u64(1))).text()
      mark = if owner.is_contested { " (contested)" } else { "" }
      expected.push("{owner.name}: {numerator}/{least}{mark}")
      for charge in plain.charges.filter(it => not it.parts[person].is_zero()) {
        part = charge.parts[person].text()
        extent = if part == "1" { "the whole property" } else { "{part} of the property" }
        expected.push("  Mortgage {charge.reference} to Banco Sul, on {extent}")
      }
    }

    expected.push("Total: {least}/{least}")
    expect report(history, stop.number, stop.entry.day()).lines()[1..].join("\n")
      == expected.join("\n")
  }
}
