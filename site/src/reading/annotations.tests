import ../helpers {
  accepted, after_halves, halves, halves_then, history_of, refusals, refused_lines,
}
import ../rules/charge { Annotation, ChargeKind }
import ../rules/fraction { ratio }
import ./columns
import ./record { Problem, Record }

const mortgage = "R-2; 1/1/1940; mortgage; Ana; Banco Sul; all"

fn only_annotation(lines: Str) -> Annotation {
  [annotation] = accepted(after_halves(lines)).annotations else panic("there should be one")
  annotation
}

test "a charge is read in either language, and its whole to cell is its holder" {
  (word, kind) = each(
    ("mortgage", ChargeKind.mortgage),
    ("HIPOTECA", ChargeKind.mortgage),
    ("Attachment", ChargeKind.attachment),
    ("penhora", ChargeKind.attachment),
    ("usufruct", ChargeKind.usufruct),
    ("usufruto", ChargeKind.usufruct),
  )

  holder = each("Banco Sul, S.A.", "Ana", "Caixa (Garça), Filho e Neto")
  line = "R-2; 1/1/1940; {word}; BIA; {holder}; 1/4; Book 3"
  read = only_annotation(line)
  expect (read.charge.kind, read.charge.holder, read.entry.note) == (kind, holder, "Book 3")
  expect read.charge.reach == :holding(1, :of_property(ratio(1, 4))) and read.act == :charge
  expect accepted(after_halves(line)).deeds.is_empty()
    and accepted(after_halves(line)).names == ["Ana", "Bia"]
}

test "a charge's share is read as a sale's, or with no giver as a title's" {
  share = each("", "all", "1", "1/2", "100%", "60 ha", "15 ha", "1/2 da parte", "0", "3/2", "much")
  rest = "{share}\nArea: 60 ha"
  charged = "R; 1/1/1940; penhora; Ana; Rui; {rest}"
  sold = after_halves("R; 1/1/1940; sale; Ana; Rui; {rest}")
  expect refusals(after_halves(charged)) == refusals(sold)
  if refusals(sold).is_empty() {
    expect only_annotation(charged).charge.reach == :holding(0, accepted(sold).deeds[0].amount)
  }

  on_whole = "R; 1/1/1940; penhora; {each("", "—")}; Rui; {rest}"
  if record.read_record("{halves}; {rest}") is :read(_) {
    expect only_annotation(on_whole).charge.reach == :whole_property
  } else {
    expect refusals(after_halves(on_whole)).size == 1
  }
}

test "a line that's wrong after a mortgage is refused, with what to put right" {
  no_charge = "This names no charge. Put the reference of a mortgage, attachment or usufruct in the share cell."
  no_people = "A release has no giver or receiver. Leave those cells empty, and put the charge's reference in the share cell."
  no_holder = "A charge needs a holder. Name them in the “to” cell."
  cases: List<(Text, Text)> = [
    ("Av-3; 1/1/1950; release; ; ; R-9", no_charge),
    ("Av-3; 1/1/1950; release; ; ; T-1", no_charge),
    ("Av-3; 1/1/1950; release; ; ; Av-3", no_charge),
    ("Av-3; 1/1/1950; release; ;", no_charge),
    (
      "Av-3; 1/1/1939; release; ; ; R-2",
      "R-2 isn't in force until 1/1/1940. Date its release after that, or on that day and on a lower line.",
    ),
    ("Av-3; 1/1/1950; release; Ana; ; R-2", no_people),
    ("Av-3; 1/1/1950; release; ; Banco Sul; R-2", no_people),
    ("R-3; 1/1/1950; mortgage; Ana; ; all", no_holder),
    ("R-3; 1/1/1950; mortgage; Ana; -; all", no_holder),
    (
      "R-3; 1/1/1950; mortgage; Ana, Bia; Caio; all",
      "A charge lies on one giver's holding. Give each a line, or name nobody if it's on the whole property.",
    ),
    (
      "R-3; 1/1/1950; mortgage; ; Caio; 1/2",
      "A charge with no giver lies on the whole property. Name its giver, or leave its share empty.",
    ),
    ("R-3; 1/1/1920; mortgage; Ana; Caio; all", "This line is dated before the title, T-1."),
    (
      "R-2; 1/1/1950; sale; Bia; Rui; all",
      "R-2 is already on line 2. If it has two givers, write R-2a and R-2b.",
    ),
    (
      "# R-3; 1/1/1950; penhora; Bia; Caio; all",
      "This is a deed, but its # makes it a remark. Take away the #, or the whole line.",
    ),
    (
      "# Av-3; 1/1/1950; baixa; ; ; R-2",
      "This is a deed, but its # makes it a remark. Take away the #, or the whole line.",
    ),
    (
      "R-3; 1/1/1950; sale; Bia; Rui; all; Paid Av-4; 1/1/1951; baixa; ; ; R-2",
      "A deed has run onto the end of this line. Give it a line of its own.",
    ),
  ]

  for (line, reason) in cases {
    expect refusals(after_halves("{mortgage}\n{line}")) == ["3: {reason}"]
  }
}

test "a release is read above its charge or below it, and only once" {
  release = "Av-3; 1/1/1950; cancelamento; ; ; r-2"
  lines = each("{mortgage}\n{release}", "{release}\n{mortgage}")
  [laid, released] = accepted(after_halves(lines)).annotations else panic("there are two")
  expect released.act == :release and released.charge == laid.charge
  expect refusals(after_halves("{lines}\nAv-4; 1/1/1951; baixa; ; ; R-2")) == [
    "4: R-2 is already released by Av-3. Correct the reference, or take away one of the releases.",
  ]
}

test "on its charge's own day, a release has to be below it" {
  release = "Av-3; 1/1/1940; baixa; -; -; R-2"
  expect refusals(after_halves("{mortgage}\n{release}")).is_empty()
  expect refusals(after_halves("{release}\n{mortgage}"))[0]
    .starts_with("2: R-2 isn't in force until")
}

test "a release isn't blamed for a mistake in its charge's line" {
  wrong = each(mortgage.replace("all", "much"), mortgage.replace("1940", "40"))
  expect refused_lines(after_halves("{wrong}\nAv-3; 1/1/1950; release; ; ; R-2")) == [2]
}

test "a charge with no reference can't come twice" {
  line = "; 1/1/1940; mortgage; Ana; Banco Sul; all"
  expect refusals(after_halves("{line}\n{line}"))[0].starts_with("3: This is the same as line 2.")
}

const needs_reference = "A release can't go by a line's number. The charge needs a reference in its first cell, such as R-2, for the release to name."

test "a release can't name a charge by its line's number, wherever that line is" {
  above = each("{halves}\n", "Property: X\n{halves}\n")
  mortgages = "; 1/1/1940; mortgage; Ana; Banco A; all\n; 1/1/1941; mortgage; Bia; Banco B; all"
  expect record.read_record("{above}{mortgages}\n; 1/1/1950; release; ; ; Line 3")
    == :refused([Problem { line: above.lines().size + 3, reason: needs_reference }])

  expect accepted("{above}{mortgages}").annotations.map(it => it.charge.reference)
    == [1, 2].map(it => "Line {above.lines().size + it}")
}

test "a reference that's written as Line 9 is a reference like any other" {
  lines = "{mortgage}\nAv-3; 1/1/1950; release; ; ; R-2".replace("R-2", "Line 9")
  expect accepted(after_halves(lines)).annotations.map(it => it.act) == [:charge, :release]
}

test "a written reference and a line's invented name can't be the same, whichever comes first" {
  unnamed = mortgage.replace("R-2", "")
  expect refusals(after_halves("line 3{unnamed}\n{unnamed}"))
    == ["3: Line 3 is already on line 2. If it has two givers, write Line 3a and Line 3b."]
  expect refusals(after_halves("{unnamed}\nLINE 2{unnamed}"))
    == ["3: LINE 2 is already on line 2. If it has two givers, write LINE 2a and LINE 2b."]
}

test "a release ends the charge with its reference, with or without a heading" {
  text = """
    {each("", "Property: X\n")}{halves}
    R-2; 1/1/1940; mortgage; Ana; Banco A; all
    R-3; 1/1/1941; mortgage; Bia; Banco B; all
    ; 1/1/1950; release; ; ; R-3
    """

  expect history_of(text).last_stop().burdens.map(it => it.charge.holder) == ["Banco A"]
}

test "a charge doesn't change how the people in the deeds are numbered or spelled" {
  sale = "R-3; 1/1/1950; sale; Ana; Rui, Eva; all"
  charged = accepted(after_halves("R-2; 1/1/1940; mortgage; EVA; RUI; all\n{sale}"))
  expect Record { ..charged, annotations: [] } == accepted(after_halves(sale))
}

// Lines that say nothing about a charge.
const asides: List<Text> = ["", "# Checked", "Property: X", "Place: Garça", columns.order]

type Aside = Int where 0 <= it < 5
type FewAsides = List<Aside> where it.size <= 2
data Mortgage { asides_above: FewAsides, has_reference: Bool }
type Mortgages = List<Mortgage> where 1 <= it.size <= 4

test "a release ends the charge whose first cell it names and no other, whatever is put between" (
  mortgages: Mortgages,
) {
  var rows = List<Text>(), written = List<Text>()
  for at, charge in mortgages {
    written.push(if charge.has_reference { "R-{at}" } else { "" })
    rows += charge.asides_above.map(it => asides[it])
    rows.push("{written[at]}; 1/1/1940; mortgage; Ana; Banco {at}; all")
  }

  // Whatever the page calls a charge is tried, as a clerk might.
  shown = accepted(after_halves(rows.join("\n"))).annotations.map(it => it.charge.reference)
  for named in shown + [""] {
    text = "{rows.join("\n")}\n; 1/1/1950; release; ; ; {named}"
    if not named.is_empty() and written.find(named) is some(at) {
      in_force = halves_then(text).last_stop().burdens.map(it => it.charge.holder)
      expect in_force == List
        .filled_by(mortgages.size, it => "Banco {it}")
        .filter(holder => holder != "Banco {at}")
    } else {
      expect refused_lines(after_halves(text)) == [rows.size + 2]
    }
  }
}
