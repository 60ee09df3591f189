// Reduces a path to the key of its family, and words a family's template.
import ./parts { Kind, Part }
import ./walk { Trail }

// A path, with the parts of it that may vary. Paths with the same key belong to one family.
// In a key, each part is a zero byte, which no name can hold, followed by its class.
pub type Shape {
  pub readonly path: List<u8> = [],
  pub readonly key: List<u8> = [],
  parts: List<Part> = [],
}

pub fn Shape.of_folder(trail: Trail) -> Shape {
  var shape = Shape {}
  for name in trail.names { shape.append(name, is_folder: true) }
  if trail.is_cut {
    shape.path.extend("<more>/")
    shape.key.extend("\0/")
  }

  shape
}

// Returns the shape of something in this folder. A folder's path ends with a slash.
pub fn Shape.child(self, name: [u8], is_folder: Bool) -> Shape {
  var shape = copy self
  shape.append(name, is_folder)
  shape
}

fn Shape.append(edit self, name: [u8], is_folder: Bool) {
  var at = 0
  for part in parts.find(name, is_folder) {
    @key.extend(name[at..part.start])
    @key.extend([0, u8(Int(part.kind.class))])
    @parts.push(Part { ..part, start: @path.size + part.start, end: @path.size + part.end })
    at = part.end
  }

  @key.extend(name[at..])
  @path.extend(name)
  if is_folder {
    @key.push('/')
    @path.push('/')
  }
}

// The key of the folder that a file or a folder lies in.
pub fn folder_key_of(key: [u8]) -> [u8] {
  slash = key.first_items(max(key.size - 1, 0)).find_last('/') else return key[..0]
  key[..=slash]
}

fn Shape.text_of(self, part: Part) -> [u8] { @path[part.start..part.end] }

// What a family's members have in one part: a stem that they all start with, and then text of
// some kind.
type Slot { stem_size: Size, kind: Kind, varies: Bool = false }

// June and July only happen to start alike, so the stem of such a part is just its padding.
fn has_stem(kind: Kind) -> Bool { kind is :number | :hex | :random }

fn Slot.of(text: [u8], kind: Kind) -> Slot {
  if not has_stem(kind) { return Slot { stem_size: parts.padding_size(text), kind } }
  stem_size = text.find_where(byte => byte.is_digit()) else text.size
  Slot { stem_size, kind: parts.kind_of(text[stem_size..]) }
}

fn Slot.widen(edit self, first: [u8], text: [u8]) {
  if text == first { return }
  @varies = true
  while not text.starts_with(first[..@stem_size]) { @stem_size -= 1 }
  if @kind.class is not :identifier { return }

  if not has_stem(parts.kind_of(text)) { @stem_size = min(@stem_size, parts.padding_size(text)) }
  for member in [first, text] { @kind = @kind.or_wider(parts.kind_of(member[@stem_size..])) }
}

// What a family's paths have in common. A part that never varies is shown as it is, so it does
// little harm to mistake "php8" or "xmlrpc" for one that might.
pub type Template { first: Shape, slots: List<Slot> }

pub fn Template.key(self) -> [u8] { @first.key }

pub fn Template.folder_key(self) -> [u8] { folder_key_of(@first.key) }

pub fn Template.of(take first: Shape) -> Template {
  claim result.key() == old first.key

  slots = first.parts.map(part => Slot.of(first.text_of(part), part.kind))
  Template { first, slots }
}

// Takes in another member, which has to have the same key as the first.
pub fn Template.widen(edit self, member: Shape) {
  claim @key() == old @key()

  for index, part in @first.parts {
    @slots[index].widen(@first.text_of(part), member.text_of(member.parts[index]))
  }
}

pub fn Template.bytes(self) -> List<u8> {
  var bytes = List<u8>(), at = 0
  for index, part in @first.parts {
    slot = @slots[index]
    if not slot.varies { continue }
    bytes.extend(@first.path[at..part.start + slot.stem_size])
    bytes.extend(slot.kind.label)
    at = part.end
  }

  bytes.extend(@first.path[at..])
  bytes
}
