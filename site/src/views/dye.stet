import ../rules/deed { Person }

// style.css has this many. People are numbered as they appear, so relatives get different ones.
const dye_count = 11

pub fn dye(person: Person) -> Int { person % dye_count }
