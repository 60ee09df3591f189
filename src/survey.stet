// Surveys a tree in two walks. The first reads only names, to learn which families are large. The
// second counts, so the totals agree with each other even if files come and go meanwhile.
import ./census { Census, Counts }
import ./shapes { Shape }
import ./shortlist { Key, Shortlist }
import ./walk { Omissions }

// A family is found if it has more than one file in this many.
pub const usual_rarity = 5000

pub data Survey { counts: Counts, hard_linked: Int, omissions: Omissions }

pub fn Survey.undated(self) -> Int {
  @counts.families.sum(family => family.tally.ages.undated) + @counts.leftover.ages.undated
}

pub fn Survey.is_complete(self) -> Bool { @omissions.unreadable.count == 0 and @undated() == 0 }

pub fn run(top: Path, rarity: Size = usual_rarity) -> Survey {
  require rarity >= 1

  var census = Census.new(likely_families(top, rarity)), hard_linked = 0
  omissions = walk.walk(top, :dates, (trail, files) => {
    // The clock is read after the dates, so a file made during the survey isn't in the future.
    now = Clock.now()
    folder = Shape.of_folder(trail)
    for file in files {
      census.add(folder.child(file.name, file.is_folder), file.date, now)
      if file.is_hard_linked { hard_linked += 1 }
    }
  })

  Survey { counts: census.finish(rarity), hard_linked, omissions }
}

fn likely_families(top: Path, rarity: Size) -> List<Key> {
  require rarity >= 1

  var shortlist = Shortlist.new(rarity - 1)
  _ = walk.walk(top, :names, (trail, files) => {
    folder = Shape.of_folder(trail)
    for file in files { shortlist.offer(folder.child(file.name, file.is_folder).key) }
  })

  shortlist.keys()
}
