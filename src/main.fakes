// A fake terminal and disk, on which tests run the real main for the visit in the folder amina.
// Time is simulated, so waiting takes no time.
import sockets { FakeSignals }
import system { FakeDisk, FakeEnv, FakeLog, FakeStdin, FakeStdout }
import tasks
import unix { FakeTerminal }
import ./readers { screen_of, unwrapped }
import ./visit { Visit }

with Env = FakeEnv { vars: Map(), arguments: ["amina"] },
  Fs, Disk, FileInfo, FileControl = FakeDisk.new(),
  Log = FakeLog.new(),
  Signals = FakeSignals.new(),
  Stdin = FakeStdin { input: [], stays_open: true },
  Stdout, Console = FakeStdout.new(),
  Terminal = FakeTerminal.new()

// Runs the form, and does something else once it has been open for a while. Returns the exit code,
// and what `meanwhile` returned.
pub fn run_while<R>(
  delay: Duration = 1500ms,
  meanwhile: concurrent fn() -> R fails io.Error,
) -> (u8, R) {
  tasks.all(
    () => main(),
    () => {
      _ = tasks.sleep(delay)
      meanwhile()
    },
  )
}

// Waits, and returns what's then on the open form's screen, as one line.
pub fn screen_in(delay: Duration) -> Text {
  _ = tasks.sleep(delay)
  unwrapped(screen_of(copy Stdout.out))
}

// Runs the form, types the keys, and returns what's then on its screen. `before_typing` is called
// once the form has opened, just before the first key.
pub fn screen_after(keys: Str, before_typing: concurrent fn() fails io.Error = do_nothing) -> Text {
  // Keys arrive on time only if they're scheduled before the form starts to wait for them.
  Stdin.after(1600ms, keys)
  Stdin.after(2200ms, "\x03")
  (_, screen) = run_while(() => {
    before_typing()
    screen_in(600ms)
  })

  screen
}

pub fn do_nothing() {}

// Saves a visit with a lamp, and puts these files beside it.
pub fn visit_with(files: [(Str, Str)]) {
  Stdin.after(1s, "l18-22\rq")
  expect main() == 0
  for (name, contents) in files { io.save("amina/{name}", contents) }
}

pub fn saved_visit() -> Visit {
  (visit, :saved(_)) = visit_file.load(io.Folder.open_to_read("amina"), Supplied.samples().weather)
    else panic("it's been saved")
  visit
}

pub fn saved_names() -> List<Text> { saved_visit().appliances.map(item => item.name) }

// Returns the names of the visit's files, apart from hidden ones.
pub fn file_names() -> List<Text> {
  io.list_names("amina").filter(name => not name.starts_with("."))
}
