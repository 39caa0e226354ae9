// Keeps the owner's rules in the folder that --data names.
import io
import json { Json }
import ./rules { Entry, Rules }

// A broker that has just been killed may not have let go of the folder yet.
const lock_wait = 1s

data Saved { rules: List<Entry> }
Saved is Json { is_saved = true }

// The folder stays locked, since two brokers would save over each other's changes.
pub type RuleFile { folder: Path, lock: io.Lock }

fn RuleFile.path(self) -> Path { "{@folder}/rules.json" }

// This has the old rules during a save, and is never read.
fn RuleFile.undo_path(self) -> Path { "{@folder}/rules.undo" }

// Returns the file and the rules in it. Nothing in the folder is touched unless they're understood.
pub fn open(folder: Path) -> (RuleFile, Rules) {
  io.make_folders(folder)
  file = RuleFile { folder, lock: io.lock("{folder}/", lock_wait) }
  saved = if io.exists(file.path()) { decode(io.read(file.path())) } else { Rules() }

  // An empty file shows that the folder can be written, and lets the broker start on a full disk.
  io.remove(file.undo_path(), durable: false)
  io.stage(file.path(), "", at: file.undo_path(), durable: false)
  io.remove(file.undo_path(), durable: false)
  (file, saved)
}

// Replaces the rules `before` with those `after`, so that they outlast a power cut. If it fails,
// the file is left with the old ones. Saves have to take turns.
pub fn RuleFile.save(self, before: Rules, after: Rules) fails io.Error {
  claim if succeeds {
    any io.save(path, contents, durable) returned _ {
      path == @path() and contents == encode(after) and durable
    }
  }

  // A save can fail after the new file has taken the old one's place. By then the disk may refuse
  // to write anything, so the way back is written first.
  io.remove(@undo_path(), durable: false)
  io.stage(@path(), encode(before), at: @undo_path())
  io.save(@path(), encode(after)) catch failure {
    io.rename(@undo_path(), @path(), durable: false) catch e {
      Log.line("couldn't put the old rules back: {e}")
    }

    io.sync(@folder) catch e {
      Log.line("a power cut may yet bring back the refused rule: {e}")
    }

    fail failure
  }

  io.remove(@undo_path(), durable: false) catch e { Log.line("couldn't tidy up: {e}") }
}

fn encode(all: Rules) -> Text { json.encode(Saved { rules: all.entries() }) }

fn decode(contents: [u8]) -> Rules {
  Rules.of(json.decode_strict<Saved>(contents).rules) else fail ImpossibleRule {}
}

type ImpossibleRule {}

ImpossibleRule is Shown {
  fn text(self) -> LogLine { "there's a rule that the broker couldn't have saved" }
}
