// The one file that the program keeps between runs.
import io
import json { Json }
import ./festival { Festival }

pub type Phase =
  | sending  // Calls may be on their way. If a run finds this, the last one was cut off.
  | running
  | over  // The normal prices were seen to be live again. They're only kept for reference.

pub data State { phase: Phase, festival: Festival }
pub State is Json { is_saved = true }

pub fn State.is_on(self) -> Bool { @phase is not :over }

pub data Damaged { problem: Text }

pub Damaged is Shown {
  fn text(self) -> Text { "the saved festival.json can't be read: {@problem}" }
}

// Two runs that switched at once would each be blind to the other's calls.
pub fn lock(folder: Path) -> io.Lock {
  io.make_folders(folder)
  io.lock("{folder}/", 0s)
}

pub fn load(folder: Path) -> State? {
  saved = io.read("{folder}/festival.json") catch io.Error { reason: :missing, .. } { return none }
  json.decode_saved<State>(saved) catch e { fail Damaged { problem: "{e}" } }
}

pub fn save(folder: Path, state: State) { io.save("{folder}/festival.json", json.encode(state)) }
