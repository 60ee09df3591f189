// Counts the files that are in no family, by where they lie. Only a few folders are watched, and a
// file is counted under the deepest of those above it, or else under the top folder.
import ./ages { Vantage }
import ./past { DatedPile }
import ./shapes { Shape, Template }
import ./shortlist { Key }
import ./tally { Tally }

// A watched folder and its files. It has no template until it's entered.
pub data Pile { folder: Key, template: Template? = none, tally: Tally = Tally.new() }

// The top folder's pile comes first.
pub type Leftovers { pub readonly piles: List<Pile>, positions: Map<Key, Size> }

pub fn Leftovers.new(watched: [Key]) -> Leftovers {
  claim result.count() == 0 and result.piles.size == watched.size + 1

  piles = [Pile { folder: [] }] + watched.map(folder => Pile { folder })
  var positions = Map<Key, Size>()
  for at, pile in piles { positions[pile.folder] = at }
  Leftovers { piles, positions }
}

pub spec fn Leftovers.count(self) -> Int { @piles.sum(pile => pile.tally.count()) }

pub fn Leftovers.dated(self) -> List<DatedPile> {
  @piles.map(pile => DatedPile { folder: pile.folder, history: pile.tally.ages.past })
}

fn Leftovers.position_of(self, folder: [u8]) -> Size {
  var above = folder
  while not above.is_empty() {
    if @positions.get(above) is some(at) { return at }
    above = shapes.folder_key_of(above)
  }

  0
}

// Returns the position of the pile that this folder's files go on.
pub fn Leftovers.enter(edit self, folder: Shape) -> Size {
  claim @count() == old @count() and @piles.size == old @piles.size

  at = @position_of(folder.key)
  edit pile = @piles[at]
  if pile.folder == folder.key {
    if edit pile.template is some(template) {
      template.widen(folder)
    } else {
      pile.template = Template.of(folder)
    }
  }

  at
}

pub fn Leftovers.add(edit self, pile: Size, path: [u8], date: Moment?, vantage: Vantage) {
  claim @count() == old @count() + 1 and @piles.size == old @piles.size

  @piles[pile].tally.add(path, date, vantage)
}

// Takes in some files that lie in `folder`.
pub fn Leftovers.absorb(edit self, folder: [u8], files: Tally) {
  claim @count() == old @count() + files.count()

  at = @position_of(folder)
  @piles[at].tally.absorb(files)
}

pub fn Leftovers.total(self) -> Tally {
  claim result.count() == @count()

  var total = Tally.new()
  for pile in @piles { total.absorb(pile.tally) }
  total
}
