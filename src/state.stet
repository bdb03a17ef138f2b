// The one file that the program keeps between runs.
import io
import json { Json }
import ./festival { Festival }

pub type Phase =
  | sending  // Calls may be on their way. If a run finds this, the last one was cut off.
  | running
  | over  // The normal prices were seen to be live again. They're only kept for reference.

pub data State { phase: Phase, festival: Festival }
pub State is Json { is_saved = true }

pub fn State.is_on(self) -> Bool { @phase is not :over }

pub data Damaged { problem: Text }

pub Damaged is Shown {
  fn text(self) -> Text { "the saved festival.json can't be read: {@problem}" }
}

// Two runs that switched at once would each be blind to the other's calls.
pub fn lock(folder: Path) -> io.Lock {
  claim never uses files except [io.make_folders, io.lock]

  io.make_folders(folder)
  io.lock("{folder}/", 0s)
}

fn file_in(folder: Path) -> Path { "{folder}/festival.json" }

pub fn load(folder: Path) -> State? {
  claim before io.read(path, _) { path == file_in(folder) }

  // Only a missing file counts as nothing saved, and what `save` wrote comes back as it was.
  claim if succeeds and result is none { io.read failed io.Error { reason: :missing, .. } }
  claim if last io.read(_, _) returned contents {
    every written: State {
      if json.spells(contents, written) { succeeds and result == written }
    }
  }

  saved = io.read(file_in(folder)) catch io.Error { reason: :missing, .. } { return none }
  json.decode_saved<State>(saved) catch e { fail Damaged { problem: "{e}" } }
}

pub fn save(folder: Path, state: State) {
  claim if succeeds {
    last io.save(path, contents, true) returned _
      and path == file_in(folder)
      and json.spells(contents, state)
  }

  claim never uses files except [io.save]

  io.save(file_in(folder), json.encode(state))
}
