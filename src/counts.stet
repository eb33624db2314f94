// Carries the sampler's counts from an orderly stop to the next start.
//
// Rules answer without writing anything, so saved counts go stale at once, and a start has to get
// rid of them. That's why they're in a file beside the store: a full disk refuses every change to
// the store, but still lets a file be removed.
import io
import json { Json }
import ./sampling { Streaks }
import ./state { State }

data Saved { streaks: Streaks }
Saved is Json { is_saved = true }

fn file_in(folder: Path) -> Path { "{folder}/counts.json" }

// Returns the counts to go on from. Call it with the store open, which keeps other relays out.
pub fn resume(folder: Path, state: State) -> Streaks {
  // No crash or power failure can bring these counts back.
  claim if succeeds { io.remove(file_in(folder), true) returned _ }

  saved = read(file_in(folder))
  io.remove(file_in(folder))
  saved else sampling.lost_streaks(state)
}

fn read(file: Path) -> Streaks? {
  json.decode_saved<Saved>(io.read(file)).streaks catch e {
    if e is not io.Error { reason: :missing, .. } { Log.line("can't read the rules' counts: {e}") }
    none
  }
}

// Call it once no rule can answer any more.
pub fn save(folder: Path, streaks: Streaks) {
  io.save(file_in(folder), json.encode(Saved { streaks })) catch e {
    Log.line("can't save the rules' counts, so their next checks may come early: {e}")
  }
}
