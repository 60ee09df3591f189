// Surveys a tree in two walks. The first reads only names, to learn which families and folders are
// large. The second counts, so the totals agree with each other even if files come and go
// meanwhile. Rarely, both have to be made again: if the account changed, or files that aren't dated
// in the past crowded a list.
import time
import ./ages { Vantage }
import ./census { Census, Counts, has_family, is_large_among, is_main_among, is_same_mix }
import ./past { is_large }
import ./places { Candidates }
import ./shapes { Shape }
import ./shortlist { Key, Shortlist }
import ./walk { Detail, File, Gaps, Omissions, Trail }

// A family is found if it has more than one file in this many.
pub const usual_rarity = 5000

// Why the count and the first walk disagree about a main family.
pub type Mismatch = account_changed | read_failed

pub data Survey {
  as_of: time.Date?,  // the day from whose end the ages were measured
  counts: Counts,
  hard_linked: Int,
  omissions: Omissions,
  mismatch: Mismatch?,
  first_met: ProofOnly<List<Key>>,  // each file's key, as the first walk met it
}

pub fn Survey.undated(self) -> Int {
  @counts.families.sum(family => family.tally.ages.undated) + @counts.leftover.ages.undated
}

pub fn Survey.is_fully_read(self) -> Bool { @omissions.unreadable.count == 0 and @undated() == 0 }

pub fn Survey.is_complete(self) -> Bool { @is_fully_read() and @mismatch is none }

// With `as_of`, a file from a later day isn't taken to be dated in the past.
pub fn run(top: Path, rarity: Size = usual_rarity, as_of: time.Date? = none) -> Survey {
  require rarity >= 1
  claim if succeeds { result.as_of == as_of }

  // A family that's large in both walks is found, in whatever order they meet its files.
  claim if succeeds {
    every key: Key {
      if is_large_among(result.first_met, key, rarity)
          and is_large_among(result.counts.counted, key, rarity) {
        has_family(result.counts.families, key)
      }
    }
  }

  // However the account changes, it's complete only if it has every main family that it counted,
  // and every one that the first walk met.
  claim if succeeds and result.is_complete() and rarity == 5000 {
    every key: Key {
      if is_main_among(result.counts.counted, key, result.counts.seen)
          or is_main_among(result.first_met, key, max(result.first_met.size, result.counts.seen)) {
        has_family(result.counts.families, key)
      }
    }
  }

  // Walks that meet the same families, in any order, never disagree.
  claim if succeeds and is_same_mix(result.first_met, result.counts.counted) {
    result.mismatch is none
  }

  // It isn't called complete if any of its walks left a gap.
  claim if succeeds and result.is_complete() {
    every walk.walk returned omissions { omissions.unreadable.count == 0 }
  }

  // However many files there are, it makes room for a fixed number of families and folders.
  claim before Shortlist.new(capacity) { capacity < rarity or capacity == 999 }
  claim before Census.new(shortlisted, _, folders) {
    shortlisted.size < 2 * rarity and folders.size < 1000
  }

  found = attempt(top, rarity, as_of)
  if found.mismatch is none { return found }

  // Most changes happen once, and a family that was only cleaned up needs no warning. But a folder
  // that the first attempt couldn't read still does.
  var again = attempt(top, rarity, as_of)
  again.omissions.unreadable = again.omissions.unreadable.or_else(found.omissions.unreadable)
  again
}

fn attempt(top: Path, rarity: Size, as_of: time.Date?) -> Survey {
  require rarity >= 1
  claim if succeeds and result.omissions.unreadable.count == 0 {
    every walk.walk returned omissions { omissions.unreadable.count == 0 }
  }

  surveyor = Surveyor { top, rarity, as_of }
  var unreadable = Gaps {}
  first = surveyor.shortlist(edit unreadable, :every_file)
  found = surveyor.count(edit unreadable, first.families.keys(), first.folders.keys(), first)
  if not first.may_miss_any(found.counts.past.count, rarity) { return found }

  // Names don't show which files are dated in the future, or after `as_of`. There were enough of
  // those to crowd out a family or a place that's large among the rest, and missing it would change
  // the growth.
  dated = surveyor.shortlist(edit unreadable, :dated_in_past)
  surveyor.count(
    edit unreadable,
    first.families.keys() + dated.families.keys(),
    dated.folders.keys(),
    first,
  )
}

// Makes the walks of one attempt. A walk that couldn't read a folder may have missed a family
// there, even if a later one could read it, so each notes its gaps in the attempt's `unreadable`.
// As a field, that made `count` take ten times as long to prove.
type Surveyor { top: Path, rarity: Size, as_of: time.Date? }

type Purpose = shortlisting | counting

// Every walk goes through here, so that no gap is forgotten. Returns just this walk's omissions.
fn Surveyor.walk(
  self,
  edit unreadable: Gaps,
  purpose: Purpose,
  detail: Detail,
  visit: fn(Trail, [File]),
) -> Omissions {
  claim if succeeds and unreadable.count == 0 {
    old unreadable.count == 0
      and every walk.walk returned omissions { omissions.unreadable.count == 0 }
  }

  omissions = walk.walk(@top, detail, visit)

  // The report names one walk's gaps, and prefers a count's, since the totals come from that.
  unreadable = match purpose {
    :shortlisting => unreadable.or_else(omissions.unreadable)
    :counting => omissions.unreadable.or_else(unreadable)
  }

  omissions
}

// The files that a shortlist is made from, and what a walk has to read to tell which they are.
table Scope     | detail: Detail {
  every_file    | :names
  dated_in_past | :dates
}

fn Scope.has(self, file: File, vantage: Vantage) -> Bool {
  match self {
    :every_file => true
    :dated_in_past => file.date is some(date) and vantage.is_past(date)
  }
}

// The families and the folders that one walk found may be large, and the folders it couldn't read.
type Shortlists { families: Shortlist, folders: Candidates, unreadable: Gaps }

// Whether a family or a place that's large among `total` files could have been dropped.
fn Shortlists.may_miss_any(self, total: Int, rarity: Size) -> Bool {
  is_large(@families.rounds, total, rarity) or @folders.may_miss_place(total)
}

fn Surveyor.shortlist(self, edit unreadable: Gaps, scope: Scope) -> Shortlists {
  require @rarity >= 1
  claim if succeeds { result.families.capacity == @rarity - 1 }
  claim if succeeds {
    every walk.walk returned omissions { omissions.unreadable == result.unreadable }
  }

  claim if succeeds and unreadable.count == 0 {
    old unreadable.count == 0
      and every walk.walk returned omissions { omissions.unreadable.count == 0 }
  }

  var families = Shortlist.new(@rarity - 1), folders = Candidates.new()
  omissions = @walk(edit unreadable, :shortlisting, scope.detail, (trail, files) => {
    vantage = Vantage(Clock.now(), @as_of)
    folder = Shape.of_folder(trail)
    var offered: Size = 0
    for file in files {
      if scope.has(file, vantage) {
        families.offer(folder.child(file.name, file.is_folder).key)
        offered += 1
      }
    }

    folders.offer(folder.key, offered)
  })

  Shortlists { families, folders, unreadable: omissions.unreadable }
}

// Counts the files under these families and folders, and compares them with the `first` walk's.
fn Surveyor.count(
  self,
  edit unreadable: Gaps,
  shortlisted: [Key],
  folders: [Key],
  first: Shortlists,
) -> Survey {
  claim if succeeds { result.first_met == first.families.offered }

  // It reports what its own walk left out, and an earlier walk's gaps if it had none.
  claim if succeeds {
    every walk.walk returned omissions {
      result.omissions.mounts == omissions.mounts
        and result.omissions.unreadable
          == (if omissions.unreadable.count > 0 { omissions.unreadable } else { old unreadable })
    }
  }

  claim if succeeds { result.omissions.unreadable == unreadable }
  claim if succeeds and unreadable.count == 0 {
    old unreadable.count == 0
      and every walk.walk returned omissions { omissions.unreadable.count == 0 }
  }

  // Each file is counted as of the day that was asked for, which is the one that's reported.
  claim if succeeds { result.as_of == @as_of }
  claim before Census.add(_, _, _, vantage) {
    vantage.day_end == @as_of.map(date => date.start_of_day() + 24h)
  }

  claim if succeeds
      and result.mismatch is none
      and @rarity == 5000
      and first.families.capacity == 4999 {
    every key: Key {
      if is_main_among(result.counts.counted, key, result.counts.seen)
          or is_main_among(result.first_met, key, max(result.first_met.size, result.counts.seen)) {
        has_family(result.counts.families, key)
      }
    }
  }

  claim if succeeds
      and first.families.capacity == @rarity - 1
      and (every key, _ in first.families.votes { shortlisted.has(key) })
      and is_same_mix(result.first_met, result.counts.counted) {
    result.mismatch is none
  }

  claim if succeeds {
    every key in shortlisted {
      if is_large_among(result.counts.counted, key, @rarity) {
        has_family(result.counts.families, key)
      }
    }
  }

  var census = Census.new(shortlisted, first.families.capacity, folders), hard_linked = 0
  omissions = @walk(edit unreadable, :counting, :dates, (trail, files) => {
    invariant every key in shortlisted { census.is_shortlisted(key) }
    invariant census.unexpected.capacity == first.families.capacity

    // The clock is read after the dates, so a file made during the survey isn't in the future.
    vantage = Vantage(Clock.now(), @as_of)
    folder = Shape.of_folder(trail)
    pile = census.enter(folder)
    for file in files {
      invariant every key in shortlisted { census.is_shortlisted(key) }
      invariant census.unexpected.capacity == first.families.capacity

      census.add(folder.child(file.name, file.is_folder), file.date, vantage, pile)
      if file.is_hard_linked { hard_linked += 1 }
    }
  })

  var mismatch: Mismatch? = none
  if census.disagrees_with(first.families, @rarity) {
    mismatch = if omissions.unreadable == first.unreadable {
      :account_changed
    } else {
      :read_failed
    }
  }

  Survey {
    as_of: @as_of,
    counts: census.finish(@rarity),
    hard_linked,
    omissions: Omissions { ..omissions, unreadable: unreadable },
    mismatch,
    first_met: first.families.offered,
  }
}
