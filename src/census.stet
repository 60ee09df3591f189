// Counts files exactly, under the families on a shortlist or else as leftovers.
import ./ages { Vantage, is_too_late }
import ./leftovers { Leftovers, Pile }
import ./past { DatedFamily, Past, is_large }
import ./shapes { Shape, Template }
import ./shortlist { Key, Shortlist }
import ./tally { Tally }

pub data Family { template: Template, tally: Tally }

pub fn Family.dated(self) -> DatedFamily {
  DatedFamily { key: @template.key(), history: @tally.ages.past }
}

// How many of the files with these keys are in the family of `key`.
pub spec fn members(files: [Key], key: Key) -> Int { files.count(each => each == key) }

pub spec fn is_large_among(files: [Key], key: Key, rarity: Int) -> Bool {
  members(files, key) >= 10 and members(files, key) * rarity > files.size
}

// Whether the family of `key` is too large to go missing without a word, from a count of `seen`.
pub spec fn is_main_among(files: [Key], key: Key, seen: Int) -> Bool {
  members(files, key) >= 20 and members(files, key) * 100 > seen
}

// Whether two walks met as many files of each family, in whatever order.
pub spec fn is_same_mix(first: [Key], second: [Key]) -> Bool {
  first.size == second.size and every key: Key { members(first, key) == members(second, key) }
}

fn is_main(count: Int, seen: Int) -> Bool { count >= 20 and count * 100 > seen }

pub type Census {
  pub readonly seen: Size = 0,
  pub readonly counted: ProofOnly<List<Key>> = proof_only([]),  // each file's key
  unseen_keys: Set<Key>,
  families: Map<Key, Family> = Map(),
  leftovers: Leftovers,
  pub readonly unexpected: Shortlist,  // of the leftovers' keys
}
  claim @families.values().sum(family => family.tally.count()) + @leftovers.count() == @seen
  claim @counted.size == @seen
  claim every key in @unseen_keys { not @families.has(key) and members(@counted, key) == 0 }
  claim every key, family in @families {
    family.template.key() == key and family.tally.count() == members(@counted, key)
  }

  claim @unexpected.offered.size <= @seen
  claim every key: Key {
    members(@unexpected.offered, key)
      == if @unseen_keys.has(key) or @families.has(key) { 0 } else { members(@counted, key) }
  }

// It also watches up to `spare` families at a time that aren't shortlisted. The places are chosen
// from among `folders`.
pub fn Census.new(shortlisted: [Key], spare: Size, folders: [Key] = []) -> Census {
  claim result.seen == 0 and result.key_count() <= shortlisted.size
  claim result.pile_count() == folders.size + 1
  claim result.unexpected.capacity == spare
  claim every key in shortlisted { result.is_shortlisted(key) }

  Census {
    unseen_keys: Set.of(shortlisted),
    leftovers: Leftovers.new(folders),
    unexpected: Shortlist.new(spare),
  }
}

pub spec fn Census.key_count(self) -> Int { @unseen_keys.size + @families.size }

pub spec fn Census.pile_count(self) -> Int { @leftovers.piles.size }

pub spec fn Census.is_shortlisted(self, key: Key) -> Bool {
  @unseen_keys.has(key) or @families.has(key)
}

pub fn Census.count_of(self, key: Key) -> Int {
  if @families.get(key) is some(family) { family.tally.count() } else { 0 }
}

// Returns the `pile` for this folder's files, so that it isn't looked up for each one.
pub fn Census.enter(edit self, folder: Shape) -> Size {
  claim @pile_count() == old @pile_count() and @has_same_past(old self)

  @leftovers.enter(folder)
}

// The top folder's files go on pile 0.
pub fn Census.add(edit self, file: Shape, date: Moment?, vantage: Vantage, pile: Size = 0) {
  claim @seen == old @seen + 1
  claim @counted == old @counted + [file.key]
  claim @key_count() == old @key_count() and @unexpected.capacity == old @unexpected.capacity
  claim @pile_count() == old @pile_count()

  // A shortlisted family gets every file of its own, and no other.
  claim every key: Key { @is_shortlisted(key) == (old self).is_shortlisted(key) }
  claim every key: Key {
    @count_of(key) == (old self).count_of(key) + Int(key == file.key and @is_shortlisted(key))
  }

  // One from the future or a later day changes nothing that growth is estimated from.
  claim if is_too_late(date, vantage) { @has_same_past(old self) }

  @seen += 1
  @counted = proof_only(@counted + [file.key])
  if edit @families.get(file.key) is some(family) {
    family.template.widen(file)
    family.tally.add(file.path, date, vantage)
  } else if @unseen_keys.swap_remove(file.key) {
    var tally = Tally.new()
    tally.add(file.path, date, vantage)
    @families[file.key] = Family { template: Template.of(file), tally }
    prove @families.values() == (old @families).values() + [@families[file.key]]
    prove dated_families(@families.values())
      == dated_families((old @families).values()) + dated_families([@families[file.key]])
  } else {
    @leftovers.add(pile, file.path, date, vantage)
    @unexpected.offer(file.key)
  }
}

// Whether a main family may have gone missing since an `earlier` walk, as when its folder was
// renamed.
pub fn Census.disagrees_with(self, earlier: Shortlist, rarity: Size) -> Bool {
  claim if not result and rarity == 5000 and @unexpected.capacity == 4999 {
    every key: Key {
      if is_main_among(@counted, key, @seen) { @is_shortlisted(key) }
    }
  }

  claim if not result and earlier.capacity == 4999 {
    every key: Key {
      if is_main_among(earlier.offered, key, max(earlier.offered.size, @seen)) {
        @is_shortlisted(key) and is_large_among(@counted, key, 5000)
      }
    }
  }

  // It raises no false alarm.
  claim if earlier.capacity == rarity - 1
      and (every key, _ in earlier.votes { @is_shortlisted(key) })
      and is_same_mix(earlier.offered, @counted) {
    not result
  }

  // One turned up among the leftovers.
  for key, votes in @unexpected.votes {
    if is_main(votes + @unexpected.rounds, @seen) and is_large(votes, @seen, rarity) {
      prove not @is_shortlisted(key) and is_large_among(@counted, key, rarity)
      prove members(earlier.offered, key) <= (earlier.votes.get(key) else 0) + earlier.rounds
      prove earlier.rounds * (earlier.capacity + 1) <= earlier.offered.size
      return true
    }
  }

  // Or most of one wasn't counted at all. Losing a few files to a cleanup doesn't hide a family.
  for key, votes in earlier.votes {
    if is_main(votes + earlier.rounds, @seen) and 2 * @count_of(key) < votes {
      prove if @is_shortlisted(key) { members(@counted, key) < members(earlier.offered, key) }
      return true
    }
  }

  false
}

// The keys and ages of those families that have a file dated in the past.
pub spec fn dated_families(families: [Family]) -> [DatedFamily] {
  families.map(family => family.dated()).filter(family => family.history.count > 0)
}

pub spec fn Census.has_same_past(self, other: Census) -> Bool {
  dated_families(@families.values()) == dated_families(other.families.values())
    and @leftovers.dated() == other.leftovers.dated()
}

pub fn Census.past(self, rarity: Int) -> Past {
  Past.of(@dated_families(), @leftovers.dated(), rarity)
}

fn Census.dated_families(self) -> List<DatedFamily> {
  claim result == dated_families(@families.values())

  @families.values().map(family => family.dated()).filter(family => family.history.count > 0)
}

pub type Counts {
  pub readonly seen: Size,
  pub readonly families: List<Family>,
  pub readonly leftover: Tally,
  pub readonly piles: List<Pile>,  // the leftover, by where it lies
  pub readonly past: Past,
  pub readonly counted: ProofOnly<List<Key>>,
}
  claim @families.sum(family => family.tally.count()) + @leftover.count() == @seen
  claim @piles.sum(pile => pile.tally.count()) == @leftover.count()
  claim @counted.size == @seen

  // No family is undercounted, or overcounted.
  claim every family in @families {
    family.tally.count() == members(@counted, family.template.key())
  }

pub spec fn has_family(families: [Family], key: Key) -> Bool {
  any family in families { family.template.key() == key }
}

pub spec fn judged_alone(families: [Family], dated: Past) -> [DatedFamily] {
  dated_families(families).filter(family => dated.is_judged_alone(family.history))
}

proof fn one_more_family(families: [Family], family: Family, dated: Past) {
  claim judged_alone(families + [family], dated)
    == judged_alone(families, dated) + judged_alone([family], dated)
  claim if not dated.is_judged_alone(family.tally.ages.past) {
    judged_alone([family], dated).is_empty()
  }

  prove dated_families(families + [family]) == dated_families(families) + dated_families([family])
}

// Keeps the families that have more than one in `rarity` of the files, or of those that are dated
// in the past. Whether a smaller one made the shortlist depends on the order of the listing, so
// they all join the leftovers.
pub fn Census.finish(self, rarity: Int) -> Counts {
  claim result.seen == @seen and result.counted == @counted
  claim every key: Key {
    if @is_shortlisted(key) and is_large_among(@counted, key, rarity) {
      has_family(result.families, key)
    }
  }

  claim result.past == @past(rarity)
  claim judged_alone(result.families, result.past) == judged_alone(@families.values(), result.past)

  dated = @past(rarity)
  var families = List<Family>(), leftovers = copy @leftovers
  candidates = @families.values()
  for at, family in candidates {
    invariant families.sum(kept => kept.tally.count()) + leftovers.count()
      == candidates[..at].sum(done => done.tally.count()) + @leftovers.count()
    invariant judged_alone(families, dated) == judged_alone(candidates[..at], dated)
    invariant every kept in families {
      kept.tally.count() == members(@counted, kept.template.key())
    }

    invariant every done in candidates[..at] {
      if is_large_among(@counted, done.template.key(), rarity) {
        has_family(families, done.template.key())
      }
    }

    proof one_more_family(families, family, dated)
    proof one_more_family(candidates[..at], family, dated)
    if is_large(family.tally.count(), @seen, rarity)
        or dated.is_judged_alone(family.tally.ages.past) {
      families.push(family)
    } else {
      leftovers.absorb(family.template.folder_key(), family.tally)
    }
  }

  Counts {
    seen: @seen,
    families,
    leftover: leftovers.total(),
    piles: leftovers.piles,
    past: dated,
    counted: @counted,
  }
}
