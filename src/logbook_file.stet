// The logbook on the disk, which one game at a time keeps locked from its start to its end.
//
// The lock is on the file itself, so it covers a symbolic link too, and the game needs no access to
// the folder. But a save puts a new file in its place. So that's locked before it gets the name,
// and the old one is let go only afterward. A hard link stays with the old file, so from the first
// save it's a separate logbook, which isn't locked.
import file_changes { SaveOptions }
import file_details
import io
import system { Lock, OpenFile }
import ./game { Game }
import ./saved_game

// Only `open` makes one, so there's no way to save over a file that it refused.
pub type LogbookFile { path: Path }

// Which file and which contents are this game's own. It's shared because the view, which runs in a
// task of its own, saves too.
shared port Ownership = OwnershipState { adopt, is_own_file, note_attempt, is_own_save }
default Ownership = OwnershipState {}

type OwnershipState {
  // The lock lasts as long as this stays open.
  locked_file: (io.File, io.Stat)? = none,
  // The game that was last saved or opened, even if the logbook has been emptied since.
  last_save: List<u8> = [],
  // A save that failed may still have got as far as putting these in the logbook.
  last_attempt: List<u8> = [],
}

fn OwnershipState.adopt(edit self, take file: io.File, identity: io.Stat, contents: [u8]) {
  @locked_file = (file, identity)
  if not contents.is_empty() { @last_save = copy contents }
}

fn OwnershipState.is_own_file(self, found: io.Stat) -> Bool {
  @locked_file is some((_, identity)) and identity.is_same_file(found)
}

fn OwnershipState.note_attempt(edit self, contents: [u8]) { @last_attempt = copy contents }

fn OwnershipState.is_own_save(self, contents: [u8]) -> Bool {
  contents == @last_save or contents == @last_attempt
}

// Also returns the game that was saved, or none if the logbook is new. Fails with :busy if another
// game has locked it.
pub fn open(path: Path) -> (LogbookFile, Game?) {
  // It may make a missing file, but changes none that's there.
  claim never uses files except [files.read, io.open_to_write, Disk.lock]

  file = open_and_lock(path)
  contents = read_contents(file)
  game = if contents.is_empty() { none } else { some(saved_game.decode(contents)) }
  take_ownership(file, contents)
  (LogbookFile { path }, game)
}

// Whatever happens, the logbook is left with this game or with what it had before.
pub fn LogbookFile.save(self, game: Game) {
  path = @path
  check_and_relock(path)
  contents = saved_game.encode(game)
  Ownership.note_attempt(contents)
  file_details.with_parent(file_details.resolve_link(path), (folder, name) => {
    file_changes.with_uncommitted_file_in(folder, name, SaveOptions {}, pending => {
      set_lock(pending.file, :shared, path)
      pending.file.write_at(0, contents) catch reason { fail io.error(path, reason) }

      // The pending file is about to be closed, and may have the name even if the commit fails.
      pending.commit() catch e {
        pass_lock_to(pending.file, path, contents)
        fail e
      }

      pass_lock_to(pending.file, path, contents)
    })
  })
}

// Does nothing unless the new file has become the logbook.
fn pass_lock_to(new_file: OpenFile, path: Path, contents: [u8]) {
  file = io.open_to_write(path, create: false)
  if file_details.metadata_of(file).is_same_file(file_details.metadata_of(new_file)) {
    set_lock(file.handle, :shared, path)
    take_ownership(file, contents)
  }
}

// Fails with :changed if the logbook has anything in it but this game's last save. If it has been
// removed or replaced, the file that's there now is locked, and stays so unless this fails.
fn check_and_relock(path: Path) {
  is_locked = io.stat(path) is some(found) and Ownership.is_own_file(found)
  file = if is_locked { io.open(path) } else { open_and_lock(path) }
  contents = read_contents(file)
  if not contents.is_empty() and not Ownership.is_own_save(contents) {
    fail io.error(path, :changed)
  }

  if not is_locked { take_ownership(file, contents) }
}

fn take_ownership(take file: io.File, contents: [u8]) {
  identity = file.stat()
  Ownership.adopt(file, identity, contents)
}

// Getting an exclusive lock shows that no other game is there. It's then made a shared one, which
// a save can pass from one handle to another without letting go.
fn open_and_lock(path: Path) -> io.File {
  if io.stat(path) is some(found) and found.kind is not :file {
    fail io.error(path, if found.kind is :folder { :is_folder } else { :not_file })
  }

  file = io.open_to_write(path, durable: false)
  set_lock(file.handle, :exclusive, path)

  // Another game may have saved since this file was opened, and so have let go of it.
  has_name = io.stat(path) is some(named) and named.is_same_file(file.stat())
  if not has_name { fail io.error(path, :busy) }
  set_lock(file.handle, :shared, path)
  file
}

fn set_lock(file: OpenFile, mode: Lock, path: Path) {
  if Disk.lock(file, 0, 1, mode) is :failed(reason) { fail io.error(path, reason) }
}

// What isn't a logbook may be huge, so only enough of it is read to tell.
fn read_contents(file: io.File) -> List<u8> {
  title = saved_game.title.bytes
  if file.read_exact(0, title.size) is some(start) and start != title { return start }
  file.read_all()
}
