// The ways in which diaries have read. A diary never changes, though it's cooked again for each
// request, so a revision's report keeps the edition of the release that cooked it.
//
// To change how new diaries read, add a row and a column, make that row `current`, and pin its
// diaries in retuning.tests. Never change what a row that has been released says.
import /src/kitchen/mixture { Mixture }

pub table Edition | shows_shortfalls: Bool | hides_specks: Bool {
  first           | false                  | false
  second          | true                   | false
  third           | true                   | true
}

pub const current = Edition.third

// What a diary takes to be in a vessel that holds `food`.
pub fn Edition.view_of(self, food: Mixture) -> Mixture {
  if @hides_specks { food.as_read() } else { food }
}
