// Keeps the quote in quote.txt in the visit's folder, and every earlier one beside it.
import big { Nat }
import io
import ./problem { Problem }

// Returns none only if the file is missing. It may have been edited, so it needn't be text.
pub fn read(folder: io.Folder) -> List<u8>? {
  folder.read("quote.txt") catch e {
    if e.reason is :missing { return none }
    fail e
  }
}

// Returns quote-N.txt, where N is one more than the highest among these names.
fn next_quote_name(names: [Text]) -> Text {
  var highest = Nat.zero()
  for name in names {
    digits = name.strip_prefix("quote-")?.strip_suffix(".txt") else continue
    if Nat.parse_decimal(digits) is some(number) and number.compare(highest) > 0 {
      highest = number
    }
  }

  "quote-{highest.add(Nat.from_u64(1))}.txt"
}

// It's copied and not renamed, so that there's still a quote.txt if the new one can't be saved.
fn keep_old(folder: io.Folder, contents: [u8]) -> Text {
  name = next_quote_name(folder.list_names())
  folder.save_new(name, contents)
  name
}

// Sets `kept_as` once an old quote has been kept, even if the new one then can't be saved.
pub fn save(folder: io.Folder, quote: Str, edit kept_as: Text?) {
  // No quote is lost. A file is saved over only if it was found to be missing or the same, or if
  // all that it held has been saved durably under a name that was free.
  claim before io.Folder.save(_, name, contents, _, _) {
    (any io.Folder.read(_, path, _) failed io.Error(e) { path == name and e.reason is :missing })
      or any io.Folder.read(_, path, _) returned found {
        path == name
          and (found == contents or any io.Folder.save_new(_, _, kept, _, durable) returned _ {
            kept == found and durable
          })
      }
  }

  found = read(folder) catch e { fail Problem { message: "can't read the old one: {e}" } }
  if found is some(contents) and contents != quote {
    kept_as = keep_old(folder, contents) catch e {
      fail Problem { message: "can't keep the old one: {e}" }
    }
  }

  folder.save("quote.txt", quote) catch e { fail Problem { message: "{e}" } }
}
