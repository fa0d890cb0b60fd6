import system { FakeDisk }
import tasks
import ./helpers/logbooks { overwrite_in_place, saved }
import ./progress { Progress }
import ./schedule { Shift }

with Fs, Disk, FileInfo, FileControl = FakeDisk.new()

fn new_game(seed: u64) -> Game {
  Game.new(Shift { seed, weekday: :monday }, :help, Progress.new())
}

// What another game gets if it opens the logbook.
fn open_another(path: Path) -> Game? {
  with Ownership = OwnershipState {} { open(path).1 }
}

fn saved_seed() -> u64 { saved().shift.seed }

// Opens the logbook, and saves a game on seed 1.
fn first_game() -> LogbookFile {
  (file, _) = open("book")
  file.save(new_game(1))
  file
}

test "a missing or empty file is a new logbook, and gives back what's saved in it" {
  if each(false, true) { io.save("book", "") }
  expect open_another("book") is none
  with Ownership = OwnershipState {} { _ = first_game() }
  expect open("book").1 == new_game(1)
}

test "a logbook is locked from its opening, by any name, and a link to it stays a link" {
  file_details.make_symlink("book", "link")
  (file, _) = open("link")
  expect open_another("book") fails io.Error { reason: :busy, .. }
  file.save(new_game(1))
  expect open_another("book") fails io.Error { reason: :busy, .. }
  expect open_another("link") fails io.Error { reason: :busy, .. }
  expect saved_seed() == 1
}

test "a hard link becomes a separate logbook at the first save" {
  file = first_game()
  file_details.make_hard_link("book", "link")
  file.save(new_game(2))
  expect saved_seed() == 2 and open_another("link")?.shift.seed == 1
}

test "other games can't get in while the first is saving" {
  file = first_game()
  simulate(() => {
    _ = tasks.map_index(3, player => {
      for _ in 0..6 {
        if player == 0 {
          file.save(new_game(2)) catch _ {}
        } else {
          expect open_another("book") fails io.Error { .. }
        }

        _ = tasks.yield_now()
      }
    })
  })
}

test "a save that fails at any step leaves the logbook whole and locked, and the next one works" {
  file = first_game()
  Fs.failing_changes = [each(0..8)]
  file.save(new_game(2)) catch _ {}
  expect saved_seed() is 1 | 2
  Fs.failing_changes = []
  expect open_another("book") fails io.Error { reason: :busy, .. }
  file.save(new_game(3))
  expect saved_seed() == 3
}

test "a power cut at any step of a save leaves the last whole one" {
  file = first_game()
  Disk.power_loss_after = each(0..10)
  var is_saved = true
  file.save(new_game(2)) catch _ { is_saved = false }
  Disk.restart(each(0..10))
  seed = saved_seed()
  expect seed == 2 or (seed == 1 and not is_saved)
}

test "a logbook that's removed, or replaced by a copy, is saved and locked again" {
  file = first_game()
  if each(false, true) { io.remove("book") } else { io.save("book", io.read("book")) }
  file.save(new_game(2))
  expect open_another("book") fails io.Error { reason: :busy, .. }
  expect saved_seed() == 2
}

test "a different file that has taken the logbook's place is left alone" {
  file = first_game()
  other = each(copy "hello".bytes, saved_game.encode(new_game(3)), List.filled(99_999, u8(1)))
  io.save("book", other)
  expect file.save(new_game(2)) fails io.Error { reason: :changed, .. }
  expect io.read("book") == other
}

type Contents = nothing | hello | other_game | first_save | last_save | last_save_altered
type Step = copy_in(Contents) | move_in(Contents) | remove | save | failed_save
type Steps = List<Step> where it.size <= 20

fn Contents.as_bytes(self, last_save: [u8]) -> List<u8> {
  match self {
    :nothing => []
    :hello => copy "hello".bytes
    :other_game => saved_game.encode(new_game(99))
    :first_save => saved_game.encode(new_game(1))
    :last_save => copy last_save
    :last_save_altered =>
      concat([last_save[..last_save.size - 1], [~last_save[last_save.size - 1]]])
  }
}

fn on_disk() -> List<u8> {
  io.read("book") catch io.Error { reason: :missing, .. } { [] }
}

test "a save replaces nothing or its own last save, and never what anything else put there" (
  steps: Steps,
) {
  file = first_game()
  var last_save = on_disk()
  for number, step in steps + [:save] {
    (before, game) = (on_disk(), new_game(u64(number + 2)))
    match step {
      :copy_in(contents) => overwrite_in_place("book", contents.as_bytes(last_save))
      :move_in(contents) => io.save("book", contents.as_bytes(last_save))
      :remove => io.remove("book")
      :save if before.is_empty() or before == last_save => {
        file.save(game)
        last_save = saved_game.encode(game)
        expect on_disk() == last_save
      }
      :save => {
        expect file.save(game) fails io.Error { reason: :changed, .. }
        expect on_disk() == before
      }
      :failed_save => {
        Fs.max_file_size = 10
        expect file.save(game) fails io.Error { .. }
        expect on_disk() == before
        Fs.max_file_size = 1 << 30
      }
    }
  }
}

test "the last save can be put back after the logbook was removed and a save failed" {
  file = first_game()
  backup = on_disk()
  io.remove("book")
  Fs.max_file_size = 10
  expect file.save(new_game(2)) fails io.Error { .. }
  Fs.max_file_size = 1 << 30
  overwrite_in_place("book", backup)
  file.save(new_game(3))
  expect saved_seed() == 3
}

test "a folder is refused" {
  io.make_folders("book")
  expect open_another("book") fails io.Error { reason: :is_folder, .. }
}
