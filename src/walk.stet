// Streams through a tree of folders, a batch of names at a time. The library's walks read and sort
// each folder whole, which a folder of millions of names doesn't allow.
import file_details
import io
import system { FsError, OpenFile }
import unix
import ./dates

// Every family keeps a few paths, so a trail has to stay short however deep the tree is.
const max_trail_names = 24
const max_trail_bytes = 500

// Once this many subfolders are waiting, they're visited before more of their parent is read.
const max_waiting_subfolders = 1000

const max_gap_examples = 5

// The folders that lead from the top to a file. If `is_cut`, there are more after `names`.
pub data Trail { names: List<List<u8>> = [], is_cut: Bool = false }

fn Trail.below(self, name: [u8]) -> Trail {
  has_room =
    @names.size < max_trail_names and @names.sum(each => each.size) + name.size <= max_trail_bytes
  if @is_cut or not has_room { return Trail { ..self, is_cut: true } }
  Trail { names: @names + [copy name] }
}

// Anything that takes up a file slot, including a folder or a link.
pub data File {
  name: List<u8>,
  is_folder: Bool = false,
  date: Moment? = none,  // none if it wasn't asked for, or couldn't be read
  is_hard_linked: Bool = false,
}

// A copy may keep its original's date, but it took up no slot until it was made.
fn File.date_from(edit self, copied: Moment?) {
  // It never makes up a date, loses one or moves one back.
  claim (@date is none) == (old @date is none)
  claim if @date is some(date) and old @date is some(own) { date == max(own, copied else own) }

  if @date is some(own) and copied is some(start) { @date = max(own, start) }
}

// Reading a date takes a system call for each file, which is most of a walk's time.
pub type Detail = names | dates

// A folder whose contents were left out, in whole or in part.
pub data Gap { trail: Trail, cause: Cause }
pub type Cause = mounted | unreadable(FsError)

pub data Gaps { count: Size = 0, examples: List<Gap> = [] }

fn Gaps.add(edit self, trail: Trail, cause: Cause) {
  @count += 1
  if @examples.size < max_gap_examples { @examples.push(Gap { trail, cause }) }
}

pub fn Gaps.or_else(self, other: Gaps) -> Gaps {
  if @count > 0 { self } else { other }
}

pub data Omissions { mounts: Gaps = Gaps {}, unreadable: Gaps = Gaps {} }

spec fn Omissions.count(self) -> Int { @mounts.count + @unreadable.count }

// A folder that's being read.
type Level {
  handle: OpenFile,
  trail: Trail,
  copied: Moment? = none,        // the latest day that it, or a folder above it, is named for
  waiting: List<List<u8>> = [],  // subfolders that have been listed, but not yet visited
  is_started: Bool = false,
  is_listed: Bool = false,
}

fn Level.is_done(self) -> Bool { @is_listed and @waiting.is_empty() }

type Walker { detail: Detail, device: Int, mount: Int?, omissions: Omissions = Omissions {} }

spec fn is_gap(answer: FileInfo.read_names) -> Bool {
  answer is :failed(reason) and reason is not :missing
}

// Calls `visit` with every file below `top`, in batches that share a folder. It follows no link,
// and stays on the file system of `top`. Fails only if `top` itself can't be opened or examined.
pub fn walk(top: Path, detail: Detail, visit: fn(Trail, [File])) -> Omissions {
  // A folder of folders isn't held whole: at most one batch joins a thousand waiting names.
  claim before Walker.read_batch(_, level) { level.waiting.size < 1000 }

  // It never asks about what a link points to.
  claim before FileInfo.stat(_, follow) { not follow }

  // If a folder couldn't be listed to its end, the result says so.
  claim if succeeds {
    every FileInfo.read_names returned answer { not is_gap(answer) or result.unreadable.count > 0 }
  }

  folder = io.Folder.open_to_read(top)
  device = file_details.metadata_of(folder).device
  mount = mount_of(folder.handle) catch reason { fail folder.error("", reason) }
  var walker = Walker { detail, device, mount }
  var levels: List<Level> = [Level { handle: folder.into_handle(), trail: Trail {} }]

  while levels.pop() is some(popped) {
    // A gap that has been noted stays noted.
    invariant every FileInfo.read_names returned answer {
      not is_gap(answer) or walker.omissions.unreadable.count > 0
    }

    var level = popped
    while not level.is_listed and level.waiting.size < max_waiting_subfolders {
      invariant every FileInfo.read_names returned answer {
        not is_gap(answer) or walker.omissions.unreadable.count > 0
      }

      files = walker.read_batch(edit level)
      visit(level.trail, files)
    }

    name = level.waiting.pop() else continue
    subfolder = walker.enter(level, name, visit)

    // Closing a folder before its last subfolder is read lets a chain of any depth be walked.
    if not level.is_done() { levels.push(level) }
    if take subfolder is some(next) { levels.push(next) }
  }

  walker.omissions
}

// Returns the next files in the folder, apart from its subfolders, which it leaves waiting.
fn Walker.read_batch(edit self, edit level: Level) -> List<File> {
  claim @omissions.unreadable.count >= old @omissions.unreadable.count
  claim every FileInfo.read_names returned answer {
    not is_gap(answer) or @omissions.unreadable.count > 0
  }

  entries = match FileInfo.read_names(level.handle, not level.is_started) {
    :ok(batch) => batch
    :failed(reason) => {
      @note_failure(level.trail, reason)
      List<unix.Entry>()
    }
  }

  level.is_started = true
  level.is_listed = entries.is_empty()

  var files = List<File>()
  for entry in take entries {
    var file = if entry.kind is :unknown or (@detail is :dates and entry.kind is not :folder) {
      examine(level.handle, entry.name) else continue
    } else {
      File { name: entry.name, is_folder: entry.kind is :folder }
    }

    file.date_from(level.copied)
    if file.is_folder { level.waiting.push(file.name) } else { files.push(file) }
  }

  files
}

// Returns none if the file has been removed since it was listed.
fn examine(folder: OpenFile, name: [u8]) -> File? {
  match FileInfo.stat(folder.entry(name), false) {
    :ok(metadata) => described(name, metadata)
    :failed(:missing) => none
    :failed(_) => File { name }
  }
}

fn described(name: [u8], metadata: unix.Metadata) -> File {
  is_folder = metadata.kind is :folder
  File {
    name,
    is_folder,
    date: metadata.modified.moment(),
    is_hard_linked: not is_folder and metadata.links > 1,
  }
}

// Visits a subfolder as a file of its parent's, and opens it if its contents belong to the survey.
fn Walker.enter(edit self, parent: Level, name: [u8], visit: fn(Trail, [File])) -> Level? {
  claim @omissions.unreadable.count >= old @omissions.unreadable.count

  trail = parent.trail.below(name)
  metadata = match FileInfo.stat(parent.handle.entry(name), false) {
    :ok(found) => found
    :failed(:missing) => return none
    :failed(reason) => {
      @note_failure(trail, reason)
      visit(parent.trail, [File { name, is_folder: true }])
      return none
    }
  }

  var file = described(name, metadata)
  handle = if file.is_folder { @open(parent, name, metadata.device, trail) } else { none }
  if handle is some(opened) and creation_of(opened) is some(nanos) {
    file.date = folder_date(metadata.modified.moment(), system.FileTime.from_nanos(nanos).moment())
  }

  copied = if file.is_folder { copy_date(name, parent.copied) } else { parent.copied }
  file.date_from(copied)
  visit(parent.trail, [file])
  Level { handle: try handle, trail, copied }
}

// A folder that's named for a day is taken for a copy made that day, unless it's in a later one.
fn copy_date(name: [u8], above: Moment?) -> Moment? {
  named = dates.latest_day(name, Clock.now()) else return above
  max(named, above else named)
}

// A folder is modified whenever a file comes or goes, so a busy old one would look new. One that
// was restored from a backup has the opposite trouble, so the earlier of its dates is the better.
// Some disk images leave the creation time at zero.
fn folder_date(modified: Moment, created: Moment) -> Moment {
  if modified > Clock.now() or created == Moment.epoch() {
    modified
  } else {
    min(modified, created)
  }
}

fn Walker.open(edit self, parent: Level, name: [u8], device: Int, trail: Trail) -> OpenFile? {
  // A folder is entered only if it's on the top folder's device and mount.
  claim if result is not none {
    device == old @device and last mount_of returned mount and mount == old @mount
  }

  // One that isn't entered is noted, unless it has been removed.
  claim result is not none
    or @omissions.count() == old @omissions.count() + 1
    or Disk.open returned :failed(:missing)
    or FileInfo.id_of returned :failed(:missing)

  // A failure never passes for a mount point.
  claim if Disk.open returned :failed(_) or mount_of failed _ {
    @omissions.mounts.count == old @omissions.mounts.count
  }

  if device == @device {
    // The slash refuses anything but a folder, in case the name has just been given to a file.
    handle = match Disk.open(parent.handle.below(concat([name, "/"])), :read, :default) {
      :ok(opened) => opened
      :failed(reason) => {
        @note_failure(trail, reason)
        return none
      }
    }

    mount = mount_of(handle) catch reason {
      @note_failure(trail, reason)
      return none
    }

    // A bind mount may have the same device, and show files that are also counted elsewhere.
    if mount == @mount { return handle }
  }

  @omissions.mounts.add(trail, :mounted)
  none
}

// A folder that has just been removed holds nothing, so it leaves no gap.
fn Walker.note_failure(edit self, trail: Trail, reason: FsError) {
  if reason is not :missing { @omissions.unreadable.add(trail, :unreadable(reason)) }
}

// Returns none if the system doesn't tell mounts apart, as before Linux 5.8.
fn mount_of(handle: OpenFile) -> Int? {
  match FileInfo.id_of(handle) {
    :ok(identity) => identity.mount
    :unsupported => none
    :failed(reason) => fail reason
  }
}

// In nanoseconds since 1970. A folder can do without this, since it has another date.
fn creation_of(handle: OpenFile) -> Int? {
  if FileInfo.id_of(handle) is :ok(identity) { identity.created } else { none }
}
