// A job that makes several files starts several families, and each may be too small to look like a
// flood by itself. So a young family is judged with its companions, which may be the same job's.
import ./ages { History }
import ./growth { may_be_new_flood }

// The sizes of the histories that may be part of a new flood.
pub type Floods { sizes: List<Size> }

pub fn Floods.among(histories: [History]) -> Floods {
  Floods {
    sizes: histories.filter(history => may_be_new_flood(history)).map(history => history.count),
  }
}

pub fn Floods.plus(self, other: Floods) -> Floods { Floods { sizes: @sizes + other.sizes } }

// The number of files in the companions of `member`. A much larger family is taken for another
// job's, so that a flood doesn't carry every small steady family along with it.
pub fn Floods.companions_of(self, member: History) -> Int {
  // It has to be one of the histories that were given, since its own size is taken off below.
  require not may_be_new_flood(member) or @sizes.has(member.count)

  if not may_be_new_flood(member) { return 0 }
  @sizes.filter(size => size <= 2 * member.count).sum() - member.count
}
