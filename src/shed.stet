// The shared folder. A whole game is one file, so a change happens at a single rename, or not at
// all. Changes take turns by a lock, but any player can delete that, so `save` doesn't rely on it.
// Reading the season takes no lock.
//
// Whoever may write to the folder may play, and whoever may only read it is an onlooker. Players
// can plant links there, so every name goes through an `io.Folder`, which follows none.
import file_details
import file_watch
import io
import sha256
import tasks
import unix { FileInfo }
import ./season { Season }

const season_name = "season"
const draft_prefix = ".season.draft"
const lock_name = ".lock"

// These are set whatever the umask is, or one careful player would shut the others out.
const season_mode = 0o644
const lock_mode = 0o666

const sticky_bit = 0o1000

// A turn takes milliseconds, so a lock that's held this long belongs to a suspended program.
const patience = 15s

// Raise this number whenever a rule of the game changes. Otherwise the outcome of a week would
// depend on whose version of the program resolved it. rules.tests fails if you forget.
const header = "over the garden fence, rules 2\n"

// Rules 1 only lacked plans ahead, so their seasons carry on. Every save has the new header, or an
// older copy's refusal would give away that somebody has planned ahead.
const rules_1_header = "over the garden fence, rules 1\n"

pub type Trouble =
  | no_folder
  | no_season
  | has_season
  | sticky
  | busy
  | locked_out
  | overdue(week: Int)
  | other_rules
  | damaged
  | replaced
  | unsure(Text)

Trouble is Shown {
  fn text(self) -> Text {
    match self {
      :no_folder => "the folder is missing"
      :no_season => "there's no season in this folder: use --folder DIR, or begin one with `new`"
      :has_season => "this folder already has a season"
      :sticky => "players can't replace each other's files in a sticky folder: use one inside it"
      :busy => "another player's program is holding the folder: try again"
      :locked_out => "access to the file `.lock` is denied: deleting `.lock` cures that"
      :overdue(week) => "week {week} is overdue, and needs a player to resolve it"
      :other_rules => "the file `season` wasn't written by this version of the game"
      :damaged => "the file `season` is damaged"
      :replaced => "another season has taken this one's place"
      :unsure(why) => "the disk failed as the season was saved, so run that again: {why}"
    }
  }
}

fn is_onlooker(path: Path) -> Bool {
  FileInfo.check_access(path, :write) is :failed(:denied | :read_only)
}

fn refuse_sticky(folder: io.Folder) {
  if (file_details.metadata_of(folder).mode & sticky_bit) != 0 { fail Trouble.sticky }
}

// A lock or a draft has gone. That's another player's doing, unless the whole folder has gone too.
fn why_missing(folder: io.Folder) -> Trouble {
  _ = folder.list_names() catch io.Error { reason: :missing, .. } { return :no_folder }
  :busy
}

// An empty file, under a name that no other command uses.
data Draft { name: Text, file: io.File }

fn new_draft(folder: io.Folder, mode: Int) -> Draft {
  name = "{draft_prefix}.{Random.below(Int.max_value()).hex(16)}"
  file = folder.create_new(name, replacing: none)
  file_details.set_metadata(file, mode: mode)
  Draft { name, file }
}

// The lock only gets its name once it has its mode, so that a crash can't shut the others out.
fn make_lock(folder: io.Folder) {
  draft = new_draft(folder, lock_mode)
  draft.file.sync()
  folder.rename_new(draft.name, lock_name) catch io.Error { reason: :exists, .. } {
    folder.remove(draft.name, durable: false)
  }
}

// The kernel releases these locks when they're dropped or the process dies.
data Turn { file: io.File, folder: io.Lock? = none }

// The lock is on a file because a lock on a folder doesn't reach other machines that mount it.
fn take_turn(path: Path, folder: io.Folder) -> Turn {
  refuse_sticky(folder)

  {
    if not folder.exists(lock_name) { make_lock(folder) }
    file = folder.open_to_write(lock_name, create: false) catch e {
      if e.reason is not :denied or is_onlooker(path) { fail e }
      return take_turn_by_reading(folder)
    }

    file.lock(wait: patience)
    Turn { file }
  } catch io.Error(e) {
    match e.reason {
      :missing => fail why_missing(folder)
      :busy => fail Trouble.busy
      else => fail e
    }
  }
}

// A player who can't write to the lock can only share it. That keeps out those who can, and the
// folder's own lock keeps out those who can't. Only they take that, so deleting the lock still
// frees everyone from a suspended program.
fn take_turn_by_reading(folder: io.Folder) -> Turn {
  file = folder.open(lock_name) catch io.Error { reason: :denied, .. } { fail Trouble.locked_out }
  gives_up = Clock.monotonic() + patience
  folder_lock = folder.lock(wait: patience)
  file.lock(wait: max(gives_up - Clock.monotonic(), 0s), shared: true)
  Turn { file, folder: folder_lock }
}

// It covers the header, so that damage can't turn one rules number into the other.
fn checksum(body: [u8]) -> [u8; 32] { sha256.sha256(concat([header, body])) }

fn load(folder: io.Folder) -> Season {
  // Nobody may be told of a week that a power cut could still undo.
  claim if succeeds {
    after io.Folder.read returned _ { io.Folder.sync returned _ }
  }

  contents = folder.read(season_name) catch io.Error { reason: :missing, .. } {
    fail Trouble.no_season
  }

  // The last writer may be between its rename and its sync, or have died there.
  folder.sync()

  is_old = contents.starts_with(rules_1_header)
  rest = contents.strip_prefix(if is_old { rules_1_header } else { header })
    else fail Trouble.other_rules
  if rest.size < 32 { fail Trouble.damaged }

  body = rest[32..]
  sum = if is_old { sha256.sha256(body) } else { checksum(body) }
  if sum != rest[..32] { fail Trouble.damaged }
  season.decode(body) else fail Trouble.damaged
}

// Puts `game` in the place of `was`, which is none for a new season. It gives way to a command
// that has saved since, or has taken away its draft.
fn save(folder: io.Folder, was: read Season?, game: Season) {
  claim if succeeds {
    last replace_season(_, _, written) returned _ and written == game
  }

  replace_season(folder, was, game) catch io.Error { reason: :missing, .. } {
    fail why_missing(folder)
  }
}

// `Folder.save` won't do here, since the old file and any abandoned draft may be another user's.
fn replace_season(folder: io.Folder, was: read Season?, game: Season) {
  claim if succeeds { io.Folder.rename(_, _, season_name) returned _ }
  claim before io.File.add(_, contents) { contents.ends_with(game.encode()) }
  claim before io.Folder.rename(_, _, _, _, _) { io.File.sync returned _ }
  claim before io.Folder.rename(_, _, _, _, _) {
    if was is some(expected) {
      last load returned found and found == expected
    } else {
      last io.Folder.exists(_, season_name) returned false
    }
  }

  draft = new_draft(folder, season_mode)

  // Each save makes its draft, removes the others', and only then looks at the season. So of two
  // that overlap, the later one either sees the other's season or has taken away its draft.
  for other in folder.list_names() {
    if other.starts_with(draft_prefix) and other != draft.name {
      folder.remove(other, durable: false)
    }
  }

  current = if folder.exists(season_name) { some(load(folder)) } else { none }
  if current != was {
    folder.remove(draft.name, durable: false)
    fail if current is none { Trouble.no_season } else { Trouble.busy }
  }

  body = game.encode()
  draft.file.add(concat([header, checksum(body), body]))
  draft.file.sync()
  folder.rename(draft.name, season_name) catch e {
    if e.reason is :missing { fail e }
    fail Trouble.unsure("{e}")
  }
}

// Begins a season, and returns whether other users may write to its folder.
pub fn create(path: Path, game: Season) -> Bool {
  folder = io.Folder.open_or_create(path) catch io.Error { reason: :missing, .. } {
    fail Trouble.no_folder
  }

  _turn = take_turn(path, folder)
  if folder.exists(season_name) { fail Trouble.has_season }
  save(folder, none, game)
  (file_details.metadata_of(folder).mode & 0o022) != 0
}

// The season as a visit left it, and the time that the visit went by.
pub data Visit { game: Season, now: Moment }

fn Visit.is_overdue(self) -> Bool { @game.is_overdue(@now) }

// Reads the season as it's saved, in which a week may be overdue.
pub fn peek(path: Path) -> Visit {
  claim if succeeds { last load returned loaded and loaded == result.game }

  folder = io.Folder.open_to_read(path) catch io.Error { reason: :missing, .. } {
    fail Trouble.no_season
  }

  peek_in(folder)
}

fn peek_in(folder: io.Folder) -> Visit {
  // The clock comes first, or a week that closed on time just after the read could seem overdue.
  now = Clock.now()
  game = load(folder)
  refuse_sticky(folder)
  Visit { game, now }
}

fn refuse_overdue(seen: Visit) {
  if seen.is_overdue() { fail Trouble.overdue(seen.game.next_week()) }
}

// Takes a turn at the folder, resolves any week that's overdue, and then makes a change. Print only
// after it returns, so that a stalled terminal doesn't hold up the other players.
pub fn visit<E>(path: Path, change: fn(edit Season, Moment) fails E) -> Visit {
  // Nobody is told of a season but the one that was loaded, or one that has since been saved.
  claim if succeeds {
    (last save(_, _, saved) returned _ and saved == result.game)
      or (not save called and last load returned loaded and loaded == result.game)
  }

  folder = io.Folder.open_to_edit(path) catch io.Error { reason: :missing, .. } {
    fail Trouble.no_season
  }

  if not folder.exists(season_name) { fail Trouble.no_season }
  if is_onlooker(path) { refuse_overdue(peek_in(folder)) }

  _turn = take_turn(path, folder)
  var game = load(folder)

  // The clock is read under the lock, so a plan that waited past the deadline is late.
  now = Clock.now()
  if game.is_overdue(now) {
    overdue = copy game
    game.catch_up(now)
    save(folder, overdue, game)
  }

  unchanged = copy game
  change(edit game, now)
  if game != unchanged { save(folder, unchanged, game) }
  Visit { game, now }
}

pub fn look(path: Path) -> Visit {
  // Whoever notices a deadline resolves the week.
  claim if succeeds {
    last Clock.now returned now and not result.game.is_overdue(now)
  }

  // That's all that a look ever saves.
  claim before save(_, was, game) {
    last Clock.now returned now
      and was is some(overdue)
      and overdue.is_overdue(now)
      and game == overdue.caught_up(now)
  }

  seen = peek(path)
  if not seen.is_overdue() { return seen }
  if is_onlooker(path) { refuse_overdue(seen) }
  visit(path, (edit _, _) => {})
}

// The kernel doesn't report what other machines write to a mounted folder, or a clock that's set.
const longest_nap = 30s

// Other programs may have used up inotify. With no watch, it's this long between looks.
const unwatched_nap = 1s

// `cp` empties a file before it fills it, and a swap by `mv` leaves a gap.
const time_to_settle = 500ms

// Looks at the season that `first` was, whenever it changes or a deadline passes, until `is_done`
// returns true. That's only asked while no week is overdue, so an onlooker waits for a player to
// resolve one. It's inline so that a caller's claims can see which seasons `is_done` is given.
pub inline fn watch(path: Path, first: Season, is_done: fn(Season) -> Bool) -> Visit {
  // This starts before the first look, so that no change can fall between the two. If it fails
  // because of the folder, that look says so.
  var changes = some(file_watch.watch_tree_filtered(path, [], is_ignored)) catch _ { none }
  var latest = first

  loop {
    invariant season.is_same_season(first, latest) and follows_all_seen(latest)

    var seen = peek(path) catch _ {
      _ = tasks.sleep(time_to_settle)
      peek(path)
    }

    // This comes before any week is resolved, which could make an older copy look like the season.
    follow(edit latest, seen.game)
    if seen.is_overdue() and not is_onlooker(path) {
      seen = visit(path, (edit _, _) => {}) catch Trouble.busy { continue }
      follow(edit latest, seen.game)
    }

    if not seen.is_overdue() and is_done(seen.game) { return seen }

    nap = if seen.game.deadline is some(end) and seen.now < end {
      min(end - seen.now, longest_nap)
    } else {
      longest_nap
    }

    if edit changes is some(tree) {
      if not sleep_until_change(edit tree, nap) { changes = none }
    } else {
      _ = tasks.sleep(min(nap, unwatched_nap))
    }
  }
}

pub spec fn follows_all_seen(game: Season) -> Bool {
  (every peek returned seen { season.is_same_season(seen.game, game) })
    and every visit returned seen { season.is_same_season(seen.game, game) }
}

fn follow(edit latest: Season, found: Season) {
  if not found.could_follow(latest) { fail Trouble.replaced }
  latest = found
}

// Returns false if the watch has broken down, and fails if the folder has gone.
fn sleep_until_change(edit changes: file_watch.TreeWatch, nap: Duration) -> Bool {
  _ = tasks.limit_waits(nap, () => changes.next_skipping(is_ignored)) catch e {
    if e.reason is :closed { fail e }
    return false
  }

  true
}

// The lock and the drafts would otherwise wake all who are watching.
fn is_ignored(name: [u8], _is_folder: Bool) -> Bool { name != season_name.bytes }
