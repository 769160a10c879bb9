import big { Nat }
import ./charge { Reach }
import ./deed { Amount, Deed }
import ./fraction { ratio }
import ./helpers { cast_size, chain_of, conveys, everything, mortgage, part }

// Lays a mortgage just after the title, and follows it through the deeds.
fn followed(reach: Reach, deeds: [Deed]) -> Burden {
  chain = chain_of(deeds)
  var burden = Burden(mortgage(reach), chain.opening, 1)
  for step in chain.steps { burden = burden.after(step) }
  burden
}

fn parts(burden: Burden) -> Text {
  List.filled_by(cast_size, person => burden.part(person).text()).join(" ")
}

test "a charge lies on what it's for, or on just what its giver holds" {
  for (giver, amount, size, short) in [
    (0, part(1, 4), "1/4", "0"),
    (0, part(1, 2), "1/2", "0"),
    (0, everything, "1/2", "0"),
    (0, Amount.of_holding(ratio(1, 3)), "1/6", "0"),
    (0, part(3, 4), "1/2", "1/4"),
    (0, Amount.of_holding(ratio(3, 1)), "1/2", "1"),
    (2, part(1, 4), "0", "1/4"),
    (2, everything, "0", "0"),
  ] {
    burden = followed(:holding(giver, amount), [])
    expect (burden.size.text(), burden.short.text()) == (size, short)
    expect burden.part(giver) == burden.size and burden.lies_on(giver) == (size != "0")
  }
}

expect parts(followed(:whole_property, [conveys(0, part(1, 8), [2])])) == "3/8 1/2 1/8 0 0"

test "a deed for a third of a holding passes on a third of a charge, by the receivers' portions" {
  split =
    Split([(1, 3), (2, 1)].map(it => Receiver { person: it.0, weight: Nat.from_u64(u64(it.1)) }))
  sale = Deed { ..conveys(0, part(1, 6), [1]), split }
  reach = Reach.holding(0, part(1, 4))
  expect parts(followed(reach, [sale])) == "1/6 1/16 1/48 0 0"
  expect parts_passed([followed(reach, [])], chain_of([sale]).steps[0]).map(it => it.size)
    == [ratio(1, 12)]
}

test "a charge is spread over what its giver gains later, and doesn't grow" {
  deeds = [conveys(1, everything, [0]), conveys(0, part(1, 2), [2])]
  expect parts(followed(:holding(0, part(3, 4)), deeds)) == "1/4 0 1/4 0 0"
}

test "a charge from someone with nothing never comes to lie on anything" {
  deeds = [conveys(1, everything, [2]), conveys(2, part(1, 4), [3])]
  expect parts(followed(:holding(2, part(1, 4)), deeds)) == "0 0 0 0 0"
}

test "a break passes on nothing, and nor does someone else's deed" {
  deed = each(conveys(0, part(3, 4), [2]), conveys(1, everything, [2]))
  burden = followed(:holding(0, everything), [deed])
  expect parts(burden) == "1/2 0 0 0 0"
  expect parts_passed([burden], chain_of([deed]).steps[0]).is_empty()
}
