// Loading and saving. A whole game is one file, so a change happens at a single rename, or not at
// all.
part of shed

pub const season_name = "season"
const draft_prefix = ".season.draft"

// This is set whatever the umask is, so that everyone can read it.
const season_mode = 0o644

// An empty file, under a name that no other command uses.
data Draft { name: Text, file: io.File }

fn new_draft(folder: io.Folder, mode: Int) -> Draft {
  name = "{draft_prefix}.{Random.below(Int.max_value()).hex(16)}"
  file = folder.create_new(name, replacing: none)
  file_details.set_metadata(file, mode: mode)
  Draft { name, file }
}

fn load(folder: io.Folder) -> Season {
  // Nobody may be told of a week that a power cut could still undo.
  claim if succeeds {
    after io.Folder.read returned _ { io.Folder.sync returned _ }
  }

  contents = folder.read(season_name) catch io.Error { reason: :missing, .. } {
    fail Trouble.no_season
  }

  // The last writer may be between its rename and its sync, or have died there.
  folder.sync()
  from_file(contents)
}

// Puts `game` in the place of `was`, which is none for a new season. It gives way to a command
// that has saved since, or has taken away its draft.
fn save(folder: io.Folder, was: read Season?, game: Season) {
  claim if succeeds {
    last replace_season(_, _, written) returned _ and written == game
  }

  replace_season(folder, was, game) catch io.Error { reason: :missing, .. } {
    fail why_missing(folder)
  }
}

// `Folder.save` won't do here, since the old file and any abandoned draft may be another user's.
fn replace_season(folder: io.Folder, was: read Season?, game: Season) {
  claim if succeeds { io.Folder.rename(_, _, season_name) returned _ }
  claim before io.File.add(_, contents) { contents.ends_with(game.encode()) }
  claim before io.Folder.rename(_, _, _, _, _) { io.File.sync returned _ }
  claim before io.Folder.rename(_, _, _, _, _) {
    if was is some(expected) {
      last load returned found and found == expected
    } else {
      last io.Folder.exists(_, season_name) returned false
    }
  }

  draft = new_draft(folder, season_mode)

  // Each save makes its draft, removes the others', and only then looks at the season. So of two
  // that overlap, the later one either sees the other's season or has taken away its draft.
  for other in folder.list_names() {
    if other.starts_with(draft_prefix) and other != draft.name {
      folder.remove(other, durable: false)
    }
  }

  current = if folder.exists(season_name) { some(load(folder)) } else { none }
  if current != was {
    folder.remove(draft.name, durable: false)
    fail if current is none { Trouble.no_season } else { Trouble.busy }
  }

  draft.file.add(to_file(game))
  draft.file.sync()
  folder.rename(draft.name, season_name) catch e {
    if e.reason is :missing { fail e }
    fail Trouble.unsure("{e}")
  }
}
