// How `wait` keeps an eye on one season, and sleeps between looks.
import file_watch
import tasks
import ./season { Season }
import ./shed { Snapshot, Trouble }

// Looks at the season that `first` was, whenever it changes or a deadline passes, until `is_done`
// returns true. That's only asked while no week is overdue, so an onlooker waits for a player to
// resolve one. It's inline so that a caller's claims can see which seasons `is_done` is given.
pub inline fn watch(path: Path, first: Season, is_done: fn(Season) -> Bool) -> Snapshot {
  // This starts before the first look, so that no change can fall between the two.
  var sleeper = Sleeper(path)
  var latest = first

  loop {
    invariant latest.continues(first) and follows_all_seen(latest)

    seen = look_again(path, edit latest) catch Trouble.busy { continue }
    if not seen.is_overdue() and is_done(seen.game) { return seen }
    sleeper.sleep(nap_after(seen))
  }
}

pub spec fn follows_all_seen(game: Season) -> Bool {
  (every shed.peek returned seen { game.continues(seen.game) })
    and every shed.visit returned seen { game.continues(seen.game) }
}

// Reads the season, which has to follow `latest`, and resolves any week that's overdue. An onlooker
// gets it as it is.
inline fn look_again(path: Path, edit latest: Season) -> Snapshot {
  seen = peek_patiently(path)

  // This comes before any week is resolved, which could make an older copy look like the season.
  follow(edit latest, seen.game)
  if not seen.is_overdue() { return seen }

  resolved = shed.resolve_overdue(path, seen) catch Trouble.overdue(_) { return seen }
  follow(edit latest, resolved.game)
  resolved
}

fn follow(edit latest: Season, found: Season) {
  if not found.could_follow(latest) { fail Trouble.replaced }
  latest = found
}

// `cp` empties a file before it fills it, and a swap by `mv` leaves a gap.
const time_to_settle = 500ms

fn peek_patiently(path: Path) -> Snapshot {
  shed.peek(path) catch _ {
    _ = tasks.sleep(time_to_settle)
    shed.peek(path)
  }
}

// The kernel doesn't report what other machines write to a mounted folder, or a clock that's set.
const longest_nap = 30s

// Other programs may have used up inotify. With no watch, it's this long between looks.
const unwatched_nap = 1s

fn nap_after(seen: Snapshot) -> Duration {
  if seen.game.deadline is some(end) and seen.now < end {
    min(end - seen.now, longest_nap)
  } else {
    longest_nap
  }
}

// `changes` is none if the folder can't be watched.
type Sleeper { changes: file_watch.TreeWatch? }

// If the watch fails because of the folder, the next look says so.
fn Sleeper.new(path: Path) -> Sleeper {
  Sleeper { changes: some(file_watch.watch_tree_filtered(path, [], is_ignored)) catch _ { none } }
}

// Sleeps until the season may have changed, or for `nap` at the longest. It fails if the watched
// folder has gone.
fn Sleeper.sleep(edit self, nap: Duration) {
  if edit @changes is some(tree) {
    if not sleep_until_change(edit tree, nap) { @changes = none }
  } else {
    _ = tasks.sleep(min(nap, unwatched_nap))
  }
}

// Returns false if the watch has broken down.
fn sleep_until_change(edit changes: file_watch.TreeWatch, nap: Duration) -> Bool {
  _ = tasks.limit_waits(nap, () => changes.next_skipping(is_ignored)) catch e {
    if e.reason is :closed { fail e }
    return false
  }

  true
}

// The lock and the drafts would otherwise wake all who are watching.
fn is_ignored(name: [u8], _is_folder: Bool) -> Bool { name != shed.season_name.bytes }
