// Keeps a visit in visit.json in its folder.
import io
import json
import ./problem { Problem }
import ./visit { Visit }
import ./weather { Day }

// What the form knows of visit.json.
pub type VisitFile =
  // The visit is new, and needs no file until something has been entered.
  | unwritten(blank: Visit)
  // The file held this when it was last read or written.
  | saved(Visit)
  // The last save failed, perhaps after its file was in place. So the form may have left any one of
  // these there.
  | save_failed(may_hold: List<Visit>)

// Returns the visit to start with, and what's then known of its file. It's a new one only if the
// file is missing, so a file that can't be read is never replaced.
pub fn load(folder: io.Folder, table: [Day]) -> (Visit, VisitFile) {
  claim if succeeds {
    any read(_) returned found {
      match found {
        some(visit) => result.0 == visit and result.1 == :saved(visit)
        none => result.1 == :unwritten(result.0)
      }
    }
  }

  claim if succeeds { result.0.unknown_day(table) is none }

  visit = read(folder) else {
    blank = Visit.new(table)
    return (blank, :unwritten(blank))
  }

  if visit.unknown_day(table) is some(name) {
    fail Problem {
      message: "the visit has a test day called {name}, but the weather table doesn't",
    }
  }

  (visit, :saved(visit))
}

// Returns none only if the file is missing.
fn read(folder: io.Folder) -> Visit? {
  claim if succeeds {
    if result is some(visit) {
      any json.decode_saved<Visit> returned decoded { decoded == visit }
    } else {
      any io.Folder.read(_, _, _) failed io.Error(e) { e.reason is :missing }
    }
  }

  saved = folder.read("visit.json") catch e {
    if e.reason is :missing { return none }
    fail Problem { message: "can't read the visit: {e}" }
  }

  json.decode_saved<Visit>(saved) catch e {
    fail Problem { message: "visit.json doesn't hold a valid visit: {e}" }
  }
}

// Whether the next run would start with this visit, as far as the form knows.
pub fn VisitFile.is_up_to_date(self, visit: Visit) -> Bool {
  match self {
    :unwritten(known) | :saved(known) => known == visit
    :save_failed(_) => false
  }
}

// The visits that this form may have left in the file.
fn VisitFile.own_visits(self) -> List<Visit> {
  match self {
    :unwritten(_) => []
    :saved(visit) => [visit]
    :save_failed(may_hold) => may_hold
  }
}

// Saves the visit, unless nothing has been entered and the file is still as the form left it.
pub fn VisitFile.keep_saved(edit self, folder: io.Folder, visit: Visit) {
  // A visit counts as saved only once its save has succeeded.
  claim if succeeds {
    @is_up_to_date(visit)
      and ((old self).is_up_to_date(visit)
        or any VisitFile.save(_, _, written) returned _ { written == visit })
  }

  claim if fails { self is :save_failed(_) }

  if not @is_up_to_date(visit) or not @is_as_left(folder) { @save(folder, visit) }
}

fn VisitFile.is_as_left(self, folder: io.Folder) -> Bool {
  // If the file can't be read, the save that follows will say why.
  found = read(folder) catch _ { return false }
  if found is some(visit) { @is_up_to_date(visit) } else { self is :unwritten(_) }
}

// The folder's lock keeps out only other forms, so this checks that the file is still its own.
pub fn VisitFile.save(edit self, folder: io.Folder, visit: Visit) {
  claim if succeeds {
    any io.Folder.save(_, _, contents, _, _) returned _ { contents == visit.to_json() }
  }

  claim before io.Folder.save(_, name, _, _, _) {
    name == "visit.json"
      and last read(_) returned found
      and if found is some(other) { other == visit or (old self).own_visits().has(other) }
  }

  claim if succeeds { self == :saved(visit) } else { self is :save_failed(_) }

  // Before each step that can fail, record what would be known if it did.
  own = @own_visits()
  self = :save_failed(own)
  found = read(folder)
  if found is some(other) and other != visit and not own.has(other) {
    fail Problem { message: "something else has changed visit.json. Rename that file to save" }
  }

  self = :save_failed(if found is some(earlier) { [earlier, visit] } else { [visit] })
  folder.save("visit.json", visit.to_json()) catch e { fail Problem { message: "{e}" } }
  self = :saved(visit)
}

// This is for when the form has closed, and there won't be another chance to save.
pub fn VisitFile.save_or_print(edit self, folder: io.Folder, visit: Visit) {
  // What the form remembers saving isn't enough. It has just written the visit or read it back,
  // unless that's a new one in which nothing was entered.
  claim if succeeds {
    (any VisitFile.save(_, _, written) returned _ { written == visit })
      or (any read(_) returned found { found == visit })
      or old self == :unwritten(visit)
  }

  claim if succeeds { @is_up_to_date(visit) }
  claim if fails {
    any Console.print(text) returned _ { text == visit.to_json() }
  }

  @keep_saved(folder, visit) catch e {
    Console.print(visit.to_json())
    fail Problem { message: "can't save the visit, so it's printed above: {e.message}" }
  }
}
