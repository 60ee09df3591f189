// Decides which files are judged together. That changes the growth, so it's decided from the files
// that are dated in the past alone, and this module never learns of any others.
import ./ages { History }
import ./growth { Growth }

// Fewer files than this aren't a family, however small the account is.
const min_family_size = 10

const recent_days = 14

// Whether `count` files are enough for a family, among `total`.
pub fn is_large(count: Int, total: Int, rarity: Int) -> Bool {
  count >= min_family_size and count * rarity > total
}

pub type Past {
  pub readonly count: Int,
  pub readonly rarity: Int,
  pub readonly pool: History,      // all the files but those of the families that are judged alone
  pub readonly busiest_day: Size,  // the most files of one recent age, in the whole account
  flood_sizes: List<Size>,         // of the families that are judged alone, and may be a new flood
}

pub fn Past.of(families: [History], leftover: History, rarity: Int) -> Past {
  claim result.count == families.sum(family => family.count) + leftover.count
  claim result.rarity == rarity

  // Each file is judged once: with its family, or else in the pool.
  claim result.pool.count
      + families.filter(family => result.is_judged_alone(family)).sum(family => family.count)
    == result.count

  count = families.sum(family => family.count) + leftover.count
  var pool = copy leftover
  for at, family in families {
    invariant pool.count
        + families[..at].filter(done => is_large(done.count, count, rarity)).sum(done => done.count)
      == families[..at].sum(done => done.count) + leftover.count

    if not is_large(family.count, count, rarity) { pool.absorb(family) }
  }

  flood_sizes = families
    .filter(family => is_large(family.count, count, rarity) and growth.may_be_new_flood(family))
    .map(family => family.count)
  Past { count, rarity, pool, busiest_day: busiest_day_of(families, leftover), flood_sizes }
}

spec fn files_aged(families: [History], leftover: History, days: Int) -> Int {
  families.sum(family => family.by_day.get(days) else 0) + (leftover.by_day.get(days) else 0)
}

fn busiest_day_of(families: [History], leftover: History) -> Size {
  claim every days in 0..14 { files_aged(families, leftover, days) <= result }
  claim any days in 0..14 { files_aged(families, leftover, days) == result }

  var account = copy leftover
  for at, family in families {
    invariant every days in 0..14 {
      account.by_day[days] == files_aged(families[..at], leftover, days)
    }

    account.absorb(family)
  }

  account.by_day[..recent_days].max() else panic("there are recent days")
}

pub fn Past.is_judged_alone(self, family: History) -> Bool {
  is_large(family.count, @count, @rarity)
}

pub fn Past.judge(self, family: History) -> Growth {
  claim if not @is_judged_alone(family) { result.pace == 0 }

  if @is_judged_alone(family) { return growth.judge(family, @count, @companions(family)) }
  Growth { finding: if family.count == 0 { :no_dates } else { :few_dates } }
}

// A job that makes several files starts several families. A much larger family is taken for another
// job's, so that a flood doesn't carry every small steady family along with it.
fn Past.companions(self, family: History) -> Int {
  if not growth.may_be_new_flood(family) { return 0 }
  @flood_sizes.filter(size => size <= 2 * family.count).sum() - family.count
}

// The pool may hide a factory whose names weren't recognized, so it's judged too.
pub fn Past.judge_pool(self) -> Growth { growth.judge(@pool, @count) }
