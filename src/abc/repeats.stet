// Works out the order in which a score is sung.
import ./score { Item }

// The positions of the items, in the order that they're passed.
pub fn order(items: [Item]) -> List<Size> {
  var passed = List<Size>(), start: Size = 0, is_open = false, first_ending: Size? = none
  for at, item in items {
    passed.push(at)
    match item {
      :note(_) => {}
      :first_ending => first_ending = first_ending else at
      :repeat_start => (start, is_open, first_ending) = (at + 1, true, none)
      :double_bar => if not is_open { (start, first_ending) = (at + 1, none) }
      :repeat_end => {
        for again in start..(first_ending else at) { passed.push(again) }
        (start, is_open, first_ending) = (at + 1, false, none)
      }
    }
  }

  passed
}
