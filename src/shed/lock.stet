// The lock by which changes take turns. Any player can delete it, so saving doesn't rely on it.
part of shed

const lock_name = ".lock"

// This is set whatever the umask is, or one careful player would shut the others out.
const lock_mode = 0o666

// A turn takes milliseconds, so a lock that's held this long belongs to a suspended program.
const patience = 15s

// The lock only gets its name once it has its mode, so that a crash can't shut the others out.
fn make_lock(folder: io.Folder) {
  draft = new_draft(folder, lock_mode)
  draft.file.sync()
  folder.rename_new(draft.name, lock_name) catch io.Error { reason: :exists, .. } {
    folder.remove(draft.name, durable: false)
  }
}

// The kernel releases these locks when they're dropped or the process dies.
data Turn { file: io.File, folder: io.Lock? = none }

// The lock is on a file because a lock on a folder doesn't reach other machines that mount it.
fn take_turn(path: Path, folder: io.Folder) -> Turn {
  refuse_sticky(folder)

  {
    if not folder.exists(lock_name) { make_lock(folder) }
    file = folder.open_to_write(lock_name, create: false) catch e {
      if e.reason is not :denied or is_onlooker(path) { fail e }
      return take_turn_by_reading(folder)
    }

    file.lock(wait: patience)
    Turn { file }
  } catch io.Error(e) {
    match e.reason {
      :missing => fail why_missing(folder)
      :busy => fail Trouble.busy
      else => fail e
    }
  }
}

// A player who can't write to the lock can only share it. That keeps out those who can, and the
// folder's own lock keeps out those who can't. Only they take that, so deleting the lock still
// frees everyone from a suspended program.
fn take_turn_by_reading(folder: io.Folder) -> Turn {
  file = folder.open(lock_name) catch io.Error { reason: :denied, .. } { fail Trouble.locked_out }
  gives_up = Clock.monotonic() + patience
  folder_lock = folder.lock(wait: patience)
  file.lock(wait: max(gives_up - Clock.monotonic(), 0s), shared: true)
  Turn { file, folder: folder_lock }
}
