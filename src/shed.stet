// The shared folder, and the ways into it. Changes take turns by a lock, and reading takes none.
//
// Whoever may write to the folder may play, and whoever may only read it is an onlooker. Players
// can plant links there, so every name goes through an `io.Folder`, which follows none.
part shed/format, shed/lock, shed/saving

import file_details
import io
import unix { FileInfo }
import ./season { Season }

const sticky_bit = 0o1000

pub type Trouble =
  | no_folder
  | no_season
  | has_season
  | sticky
  | busy
  | locked_out
  | overdue(week: Int)
  | other_rules
  | damaged
  | replaced
  | unsure(Text)

Trouble is Shown {
  fn text(self) -> Text {
    match self {
      :no_folder => "the folder is missing"
      :no_season => "there's no season in this folder: use --folder DIR, or begin one with `new`"
      :has_season => "this folder already has a season"
      :sticky => "players can't replace each other's files in a sticky folder: use one inside it"
      :busy => "another player's program is holding the folder: try again"
      :locked_out => "access to the file `.lock` is denied: deleting `.lock` cures that"
      :overdue(week) => "week {week} is overdue, and needs a player to resolve it"
      :other_rules => "the file `season` wasn't written by this version of the game"
      :damaged => "the file `season` is damaged"
      :replaced => "another season has taken this one's place"
      :unsure(why) => "the disk failed as the season was saved, so run that again: {why}"
    }
  }
}

fn is_onlooker(path: Path) -> Bool {
  FileInfo.check_access(path, :write) is :failed(:denied | :read_only)
}

fn refuse_sticky(folder: io.Folder) {
  if (file_details.metadata_of(folder).mode & sticky_bit) != 0 { fail Trouble.sticky }
}

// A lock or a draft has gone. That's another player's doing, unless the whole folder has gone too.
fn why_missing(folder: io.Folder) -> Trouble {
  _ = folder.list_names() catch io.Error { reason: :missing, .. } { return :no_folder }
  :busy
}

// Begins a season, and returns whether other users may write to its folder.
pub fn create(path: Path, game: Season) -> Bool {
  folder = io.Folder.open_or_create(path) catch io.Error { reason: :missing, .. } {
    fail Trouble.no_folder
  }

  _turn = take_turn(path, folder)
  if folder.exists(season_name) { fail Trouble.has_season }
  save(folder, none, game)
  (file_details.metadata_of(folder).mode & 0o022) != 0
}

// The season as a command found it or left it, and the time that the command went by.
pub data Snapshot { game: Season, now: Moment }

pub fn Snapshot.is_overdue(self) -> Bool { @game.is_overdue(@now) }

// Reads the season as it's saved, in which a week may be overdue.
pub fn peek(path: Path) -> Snapshot {
  claim if succeeds { last load returned loaded and loaded == result.game }

  folder = io.Folder.open_to_read(path) catch io.Error { reason: :missing, .. } {
    fail Trouble.no_season
  }

  // The clock comes first, or a week that closed on time just after the read could seem overdue.
  now = Clock.now()
  game = load(folder)
  refuse_sticky(folder)
  Snapshot { game, now }
}

// Reads the season, and resolves any week that's overdue.
pub fn look(path: Path) -> Snapshot {
  // Whoever notices a deadline resolves the week.
  claim if succeeds {
    last Clock.now returned now and not result.game.is_overdue(now)
  }

  // That's all that a look ever saves.
  claim before save(_, was, game) {
    last Clock.now returned now
      and was is some(overdue)
      and overdue.is_overdue(now)
      and game == overdue.caught_up(now)
  }

  seen = peek(path)
  if seen.is_overdue() { resolve_overdue(path, seen) } else { seen }
}

// Saves the closing of the weeks that `seen` shows to be overdue. Only a player can, and this is
// the one place where an onlooker is told so.
pub fn resolve_overdue(path: Path, seen: Snapshot) -> Snapshot {
  if is_onlooker(path) { fail Trouble.overdue(seen.game.next_week()) }
  visit(path, change_nothing)
}

fn change_nothing(edit _game: Season, _now: Moment) {}

// Makes a change to the season, once no week is overdue. Print only after it returns, so that a
// stalled terminal doesn't hold up the other players.
//
// An onlooker looks first, and so is told of an overdue week. Nothing here refuses their change
// itself, since the game may refuse it, or it may change nothing. If it does need saving, the
// folder's permissions deny them the lock or the draft, and they're told that.
pub inline fn update<E>(path: Path, change: fn(edit Season, Moment) fails E) -> Snapshot {
  if is_onlooker(path) { _ = look(path) }
  visit(path, change)
}

// Takes a turn at the folder, resolves any week that's overdue, and then makes a change.
fn visit<E>(path: Path, change: fn(edit Season, Moment) fails E) -> Snapshot {
  // Nobody is told of a season but the one that was loaded, or one that has since been saved.
  claim if succeeds {
    (last save(_, _, saved) returned _ and saved == result.game)
      or (not save called and last load returned loaded and loaded == result.game)
  }

  folder = io.Folder.open_to_edit(path) catch io.Error { reason: :missing, .. } {
    fail Trouble.no_season
  }

  if not folder.exists(season_name) { fail Trouble.no_season }

  _turn = take_turn(path, folder)
  var game = load(folder)

  // The clock is read under the lock, so a plan that waited past the deadline is late.
  now = Clock.now()
  if game.is_overdue(now) {
    overdue = copy game
    game.catch_up(now)
    save(folder, overdue, game)
  }

  unchanged = copy game
  change(edit game, now)
  if game != unchanged { save(folder, unchanged, game) }
  Snapshot { game, now }
}
