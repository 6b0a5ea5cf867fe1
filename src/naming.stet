// Decides which cylinder is which.
import ./engine { FiringOrder, cycle_degrees }

// How far the firings may be from where the marker puts them, as a part of their spacing.
const tolerance = 0.25

// `numbered` has the cylinders in the order that they fire within a cycle of the recording.
pub type Naming = numbered(List<Int>) | no_marker | marker_is_off(degrees: F64)

// `marker_degrees` is where the mechanic puts the top dead center of the order's first cylinder,
// and `first_top_degrees` is where a cycle's first firing was found.
pub fn from_marker(order: FiringOrder, marker_degrees: F64, first_top_degrees: F64) -> Naming {
  spec count = order.cylinders.size

  // How many firings it is from the order's first cylinder to the one that was found.
  spec distance = (first_top_degrees - marker_degrees) / (720.0 / F64(count))

  claim if result is :numbered(numbers) { has_each_once(numbers, count) }

  // The names follow the firing order, from the cylinder that the marker puts nearest.
  claim if result is :numbered(numbers) {
    distance.round().to_int() is some(nearest) and follows(numbers, order.cylinders, nearest)
  }

  // They're withheld only if that's over a quarter of a firing away.
  claim if (distance - distance.round()).abs() > 0.25 {
    result is :marker_is_off(_)
  } else {
    result is :numbered(_)
  }

  width = cycle_degrees / F64(order.cylinders.size)
  firings = (first_top_degrees - marker_degrees) / width
  error = firings - firings.round()
  if error.abs() > tolerance { return :marker_is_off(error.abs() * width) }

  place = firings.round().to_int() else panic("both angles are finite")
  first = place.floor_mod(order.cylinders.size)
  :numbered(order.cylinders[first..] + order.cylinders[..first])
}

pub spec fn has_each_once(numbers: [Int], count: Int) -> Bool {
  numbers.size == count
    and (every number in numbers { 1 <= number <= count })
    and every i in 0..count {
      every j in 0..i { numbers[i] != numbers[j] }
    }
}

// Whether the numbers go round the order, beginning at some place in it.
pub spec fn follows(numbers: [Int], order: [Int], place: Int) -> Bool {
  numbers.size == order.size
    and every slot, number in numbers { number == order[(place + slot).floor_mod(order.size)] }
}
