// Keeps a visit and its quote in the visit's folder.
import big { Nat }
import io
import json
import ./visit { Visit }
import ./weather { Day }

// Something that stops the program or a save, in words for the agent.
pub data Problem { message: Text }

// Opens the folder, creating it if it's new, and keeps other runs out of it until the lock is
// dropped. The open folder stays the one that was locked, even if it's renamed.
pub fn claim_folder(path: Path) -> (io.Folder, io.Lock) {
  {
    folder = io.Folder.open_or_create(path)
    lock = folder.lock(0s)
    (folder, lock)
  } catch e {
    if e.reason is :busy {
      fail Problem { message: "that visit is already open in another window" }
    }

    fail Problem { message: "can't use the visit's folder: {e}" }
  }
}

// Returns none only if the file is missing.
pub fn read_visit(folder: io.Folder) -> Visit? {
  claim if succeeds {
    if result is some(visit) {
      any json.decode_saved<Visit> returned decoded { decoded == visit }
    } else {
      any io.Folder.read(_, _, _) failed io.Error(e) { e.reason is :missing }
    }
  }

  saved = folder.read("visit.json") catch e {
    if e.reason is :missing { return none }
    fail Problem { message: "can't read the visit: {e}" }
  }

  json.decode_saved<Visit>(saved) catch e {
    fail Problem { message: "visit.json doesn't hold a valid visit: {e}" }
  }
}

// Returns none only if no visit has been saved, so a file that can't be read is never replaced.
pub fn load_visit(folder: io.Folder, table: [Day]) -> Visit? {
  claim if succeeds {
    any read_visit(_) returned found { found == result }
  }

  claim if succeeds and result is some(visit) { visit.unknown_day(table) is none }

  visit = try read_visit(folder)
  if visit.unknown_day(table) is some(name) {
    fail Problem {
      message: "the visit has a test day called {name}, but the weather table doesn't",
    }
  }

  visit
}

// The lock keeps out only other forms, so the file is replaced only if it holds one of `own`, the
// visits that this form may have left in it. There are two after a save that failed partway.
pub fn save_visit(folder: io.Folder, visit: Visit, edit own: List<Visit>) {
  claim if succeeds {
    any io.Folder.save(_, _, contents, _, _) returned _ { contents == visit.to_json() }
  }

  claim before io.Folder.save(_, name, _, _, _) {
    name == "visit.json"
      and last read_visit(_) returned found
      and if found is some(other) { other == visit or (old own).has(other) }
  }

  claim if succeeds { own == [visit] }

  if read_visit(folder) is some(found) {
    if found != visit and not own.has(found) {
      fail Problem { message: "something else has changed visit.json. Rename that file to save" }
    }

    own = [found, visit]
  } else {
    own = [visit]
  }

  folder.save("visit.json", visit.to_json()) catch e { fail Problem { message: "{e}" } }
  own = [visit]
}

// Returns none only if the file is missing. It may have been edited, so it needn't be text.
pub fn read_quote(folder: io.Folder) -> List<u8>? {
  folder.read("quote.txt") catch e {
    if e.reason is :missing { return none }
    fail e
  }
}

// Returns quote-N.txt, where N is one more than the highest among these names.
fn next_quote_name(names: [Text]) -> Text {
  var highest = Nat.zero()
  for name in names {
    digits = name.strip_prefix("quote-")?.strip_suffix(".txt") else continue
    if Nat.parse_decimal(digits) is some(number) and number.compare(highest) > 0 {
      highest = number
    }
  }

  "quote-{highest.add(Nat.from_u64(1))}.txt"
}

// It's copied and not renamed, so that there's still a quote.txt if the new one can't be saved.
fn keep_quote(folder: io.Folder, contents: [u8]) -> Text {
  name = next_quote_name(folder.list_names())
  folder.save_new(name, contents)
  name
}

// Sets `kept_as` once an old quote has been kept, even if the new one then can't be saved.
pub fn save_quote(folder: io.Folder, quote: Str, edit kept_as: Text?) {
  // No quote is lost. A file is saved over only if it was found to be missing or the same, or if
  // all that it held has been saved durably under a name that was free.
  claim before io.Folder.save(_, name, contents, _, _) {
    (any io.Folder.read(_, path, _) failed io.Error(e) { path == name and e.reason is :missing })
      or any io.Folder.read(_, path, _) returned found {
        path == name
          and (found == contents or any io.Folder.save_new(_, _, kept, _, durable) returned _ {
            kept == found and durable
          })
      }
  }

  found = read_quote(folder) catch e { fail Problem { message: "can't read the old one: {e}" } }
  if found is some(contents) and contents != quote {
    kept_as = keep_quote(folder, contents) catch e {
      fail Problem { message: "can't keep the old one: {e}" }
    }
  }

  folder.save("quote.txt", quote) catch e { fail Problem { message: "{e}" } }
}
