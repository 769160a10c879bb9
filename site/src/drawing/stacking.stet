// Stacks boxes in a given order, each as near as it can be to where it would like to be.

// The heavier a box is, the less it's pushed about.
pub data Wish { middle: F64, height: F64, weight: F64 }

// Neighboring boxes that touch, and so move as one. `shift` is how far they are below where they'd
// be if the whole stack were packed against the top.
data Group { count: Int, shift: F64, weight: F64 }

// Returns each box's top. The boxes and a gap on each side of them have to fit in `room`.
pub fn stack(wishes: [Wish], gap: F64, room: F64) -> List<F64> {
  var packed = List<F64>(), groups = List<Group>(), bottom = gap
  for wish in wishes {
    packed.push(bottom)
    var group = Group {
      count: 1,
      shift: wish.middle - wish.height / 2.0 - bottom,
      weight: wish.weight,
    }

    while groups.last() is some(above) and above.shift > group.shift {
      group = merged(above, group)
      groups.truncate(groups.size - 1)
    }

    groups.push(group)
    bottom += wish.height + gap
  }

  var tops = List<F64>()
  for group in groups {
    shift = group.shift.clamp(0.0, max(room - bottom, 0.0))
    for _ in 0..group.count { tops.push(packed[tops.size] + shift) }
  }

  tops
}

fn merged(a: Group, b: Group) -> Group {
  weight = a.weight + b.weight
  Group {
    count: a.count + b.count,
    shift: (a.shift * a.weight + b.shift * b.weight) / weight,
    weight,
  }
}
