// What a charge or a release says. Neither is a deed, and neither moves a share.
import ./deed { Amount, Entry, Person }

pub table ChargeKind | label: Str {
  mortgage           | "Mortgage"
  attachment         | "Attachment"
  usufruct           | "Usufruct"
}

// What a charge is meant to lie on.
pub type Reach = whole_property | holding(giver: Person, amount: Amount)

// Its holder owns nothing by it, so they're only a name, and not one of the record's people.
pub data Charge { reference: Text, kind: ChargeKind, holder: Text, reach: Reach }

// What a line does. The title counts as a deed.
pub type ActKind = deed | charge | release

// A line that lays a charge, or releases it.
pub data Annotation {
  entry: Entry,
  charge: Charge,
  act: ActKind,
  // How many deeds are taken before it, which places it among those of its day.
  deeds_before: Size,
} where act != :deed
