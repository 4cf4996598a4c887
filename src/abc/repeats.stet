// Works out the order in which a score is sung.
import ./score { Item }

// The positions of the items, in the order that they're passed.
pub fn order(items: [Item]) -> List<Size> {
  // Nothing is lost, and nothing gets a third pass.
  claim every place in 0..items.size { 1 <= result.count(other => other == place) <= 2 }

  var passed = List<Size>(), start: Size = 0, is_open = false, first_ending: Size? = none
  for at, item in items {
    invariant start <= at and (first_ending else at) <= at
    invariant every other in passed { other < at }

    // A repeat never goes back past `start`, and all that follows it has had just one pass.
    invariant every place in 0..start { 1 <= passed.count(other => other == place) <= 2 }
    invariant every place in start..at { passed.count(other => other == place) == 1 }

    passed.push(at)
    match item {
      :note(_) => {}
      :first_ending => first_ending = first_ending else at
      :repeat_start => (start, is_open, first_ending) = (at + 1, true, none)
      :double_bar => if not is_open { (start, first_ending) = (at + 1, none) }
      :repeat_end => {
        spec before = passed
        for again in start..(first_ending else at) {
          invariant every place in 0..=at {
            passed.count(other => other == place)
              == before.count(other => other == place) + if start <= place < again { 1 } else { 0 }
          }

          passed.push(again)
        }

        (start, is_open, first_ending) = (at + 1, false, none)
      }
    }
  }

  passed
}
