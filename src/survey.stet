// Surveys a tree in two walks. The first reads only names, to learn which families and folders are
// large. The second counts, so the totals agree with each other even if files come and go
// meanwhile. Rarely, both have to be made again: if the account changed, or files that aren't dated
// in the past crowded a list.
import time
import ./ages { Vantage }
import ./census { Census, Counts, has_family, is_large_among, is_main_among, is_same_mix }
import ./past { is_large }
import ./places { Candidates }
import ./shapes { Shape }
import ./shortlist { Key, Shortlist }
import ./walk { Detail, Omissions }

// A family is found if it has more than one file in this many.
pub const usual_rarity = 5000

// Why the count and the first walk disagree about a main family.
pub type Mismatch = account_changed | read_failed

pub data Survey {
  as_of: time.Date?,  // the day from whose end the ages were measured
  counts: Counts,
  hard_linked: Int,
  omissions: Omissions,
  mismatch: Mismatch?,
  first_met: ProofOnly<List<Key>>,  // each file's key, as the first walk met it
}

pub fn Survey.undated(self) -> Int {
  @counts.families.sum(family => family.tally.ages.undated) + @counts.leftover.ages.undated
}

pub fn Survey.is_fully_read(self) -> Bool { @omissions.unreadable.count == 0 and @undated() == 0 }

pub fn Survey.is_complete(self) -> Bool { @is_fully_read() and @mismatch is none }

// A walk that couldn't read a folder may have missed a family there, even if the count could read
// it.
fn Survey.allow_for(edit self, earlier: Omissions) {
  if @omissions.unreadable.count == 0 { @omissions.unreadable = earlier.unreadable }
}

// With `as_of`, a file from a later day isn't taken to be dated in the past.
pub fn run(top: Path, rarity: Size = usual_rarity, as_of: time.Date? = none) -> Survey {
  require rarity >= 1
  claim if succeeds { result.as_of == as_of }

  // A family that's large in both walks is found, in whatever order they meet its files.
  claim if succeeds {
    every key: Key {
      if is_large_among(result.first_met, key, rarity)
          and is_large_among(result.counts.counted, key, rarity) {
        has_family(result.counts.families, key)
      }
    }
  }

  // However the account changes, it's complete only if it has every main family that it counted,
  // and every one that the first walk met.
  claim if succeeds and result.is_complete() and rarity == 5000 {
    every key: Key {
      if is_main_among(result.counts.counted, key, result.counts.seen)
          or is_main_among(result.first_met, key, max(result.first_met.size, result.counts.seen)) {
        has_family(result.counts.families, key)
      }
    }
  }

  // Walks that meet the same families, in any order, never disagree.
  claim if succeeds and is_same_mix(result.first_met, result.counts.counted) {
    result.mismatch is none
  }

  // It isn't called complete if any of its walks left a gap.
  claim if succeeds and result.is_complete() {
    every walk.walk returned omissions { omissions.unreadable.count == 0 }
  }

  // However many files there are, it makes room for a fixed number of families and folders.
  claim before Shortlist.new(capacity) { capacity < rarity or capacity == 999 }
  claim before Census.new(shortlisted, _, folders) {
    shortlisted.size < 2 * rarity and folders.size < 1000
  }

  found = attempt(top, rarity, as_of)
  if found.mismatch is none { return found }

  // Most changes happen once, and a family that was only cleaned up needs no warning.
  var again = attempt(top, rarity, as_of)
  again.allow_for(found.omissions)
  again
}

fn attempt(top: Path, rarity: Size, as_of: time.Date?) -> Survey {
  require rarity >= 1
  claim if succeeds and result.omissions.unreadable.count == 0 {
    every walk.walk returned omissions { omissions.unreadable.count == 0 }
  }

  (likely, folders, unlisted) = shortlists(top, :names, rarity, as_of)
  var found = count(top, likely.keys(), folders.keys(), rarity, as_of, likely, unlisted)
  found.allow_for(unlisted)
  dated_count = found.counts.past.count
  if not is_large(likely.rounds, dated_count, rarity) and not folders.may_miss_place(dated_count) {
    return found
  }

  // Names don't show which files are dated in the future, or after `as_of`. There were enough of
  // those to crowd out a family or a place that's large among the rest, and missing it would change
  // the growth.
  (dated, dated_folders, unlisted_again) = shortlists(top, :dates, rarity, as_of)
  var recounted =
    count(top, likely.keys() + dated.keys(), dated_folders.keys(), rarity, as_of, likely, unlisted)
  recounted.allow_for(found.omissions)
  recounted.allow_for(unlisted_again)
  recounted
}

// If it reads dates, it leaves out the files that aren't dated in the past.
fn shortlists(
  top: Path,
  detail: Detail,
  rarity: Size,
  as_of: time.Date?,
) -> (Shortlist, Candidates, Omissions) {
  require rarity >= 1
  claim if succeeds { result.0.capacity == rarity - 1 }
  claim if succeeds {
    every walk.walk returned omissions { omissions == result.2 }
  }

  var shortlist = Shortlist.new(rarity - 1), folders = Candidates.new()
  omissions = walk.walk(top, detail, (trail, files) => {
    vantage = Vantage(Clock.now(), as_of)
    folder = Shape.of_folder(trail)
    var offered: Size = 0
    for file in files {
      if detail is :names or (file.date is some(date) and vantage.is_past(date)) {
        shortlist.offer(folder.child(file.name, file.is_folder).key)
        offered += 1
      }
    }

    folders.offer(folder.key, offered)
  })

  (shortlist, folders, omissions)
}

// The count is compared with `likely` and `unlisted`, which the first walk found and left out.
fn count(
  top: Path,
  shortlisted: [Key],
  folders: [Key],
  rarity: Size,
  as_of: time.Date?,
  likely: Shortlist,
  unlisted: Omissions,
) -> Survey {
  claim if succeeds { result.first_met == likely.offered }
  claim if succeeds {
    every walk.walk returned omissions { omissions == result.omissions }
  }

  // Each file is counted as of the day that was asked for, which is the one that's reported.
  claim if succeeds { result.as_of == as_of }
  claim before Census.add(_, _, _, vantage) {
    vantage.day_end == as_of.map(date => date.start_of_day() + 24h)
  }

  claim if succeeds and result.mismatch is none and rarity == 5000 and likely.capacity == 4999 {
    every key: Key {
      if is_main_among(result.counts.counted, key, result.counts.seen)
          or is_main_among(result.first_met, key, max(result.first_met.size, result.counts.seen)) {
        has_family(result.counts.families, key)
      }
    }
  }

  claim if succeeds
      and likely.capacity == rarity - 1
      and (every key, _ in likely.votes { shortlisted.has(key) })
      and is_same_mix(result.first_met, result.counts.counted) {
    result.mismatch is none
  }

  claim if succeeds {
    every key in shortlisted {
      if is_large_among(result.counts.counted, key, rarity) {
        has_family(result.counts.families, key)
      }
    }
  }

  var census = Census.new(shortlisted, likely.capacity, folders), hard_linked = 0
  omissions = walk.walk(top, :dates, (trail, files) => {
    invariant every key in shortlisted { census.is_shortlisted(key) }
    invariant census.unexpected.capacity == likely.capacity

    // The clock is read after the dates, so a file made during the survey isn't in the future.
    vantage = Vantage(Clock.now(), as_of)
    folder = Shape.of_folder(trail)
    pile = census.enter(folder)
    for file in files {
      invariant every key in shortlisted { census.is_shortlisted(key) }
      invariant census.unexpected.capacity == likely.capacity

      census.add(folder.child(file.name, file.is_folder), file.date, vantage, pile)
      if file.is_hard_linked { hard_linked += 1 }
    }
  })

  var mismatch: Mismatch? = none
  if census.disagrees_with(likely, rarity) {
    mismatch = if omissions.unreadable == unlisted.unreadable {
      :account_changed
    } else {
      :read_failed
    }
  }

  Survey {
    as_of,
    counts: census.finish(rarity),
    hard_linked,
    omissions,
    mismatch,
    first_met: likely.offered,
  }
}
