// Keeps a visit and its quote in the visit's folder.
import io
import json
import ./visit { Visit }
import ./weather { Day }

// Something that stops the program, in words for the agent.
pub data Problem { message: Text }

// Opens the folder, creating it if it's new, and keeps other runs out of it until the lock is
// dropped. The open folder stays the one that was locked, even if it's renamed.
pub fn claim_folder(path: Path) -> (io.Folder, io.Lock) {
  {
    folder = io.Folder.open_or_create(path)
    lock = folder.lock(0s)
    (folder, lock)
  } catch e {
    if e.reason is :busy {
      fail Problem { message: "that visit is already open in another window" }
    }

    fail Problem { message: "can't use the visit's folder: {e}" }
  }
}

// Returns a new visit only if none has been saved, so a file that can't be read is never replaced.
pub fn load_visit(folder: io.Folder, table: [Day]) -> Visit {
  claim if succeeds {
    (any io.Folder.read(_, _, _) failed io.Error(e) { e.reason is :missing })
      or any json.decode_saved<Visit> returned visit { visit == result }
  }

  claim if succeeds { result.unknown_day(table) is none }

  saved = folder.read("visit.json") catch e {
    if e.reason is :missing { return Visit.new(table) }
    fail Problem { message: "can't read the visit: {e}" }
  }

  visit = json.decode_saved<Visit>(saved) catch e {
    fail Problem { message: "visit.json doesn't hold a valid visit: {e}" }
  }

  if visit.unknown_day(table) is some(name) {
    fail Problem {
      message: "the visit has a test day called {name}, but the weather table doesn't",
    }
  }

  visit
}

pub fn save_visit(folder: io.Folder, visit: Visit) {
  claim if succeeds {
    any io.Folder.save(_, _, contents, _, _) returned _ { contents == visit.to_json() }
  }

  folder.save("visit.json", visit.to_json())
}

pub fn save_quote(folder: io.Folder, quote: Str) { folder.save("quote.txt", quote) }
