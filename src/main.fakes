// Runs the real main on a fake terminal and disk, for tests that say `with main`. Time is
// simulated, so waiting takes no time.
import queue
import sockets { FakeSignals }
import system { FakeDisk, FakeEnv, FakeLog, FakeStdout }
import tasks
import unix { FakeStderr, FakeTerminal }
import extra/tui
import ./driver { to_small }
import ./samples { sample }

fn disk_with_library() -> FakeDisk {
  var disk = FakeDisk.new()
  disk.files["library.txt"] = copy sample.bytes
  disk
}

// Each item is the keys that were pressed together.
pub type Keys = List<u8>

pub shared port Keyboard = queue.Queue<Keys> { handle }

fn keyboard(take request: queue.Request<Keys>) -> queue.Response<Keys> { Keyboard.handle(request) }

// A read from std's FakeStdin doesn't wake for keys that are typed after it has begun to wait.
type KeyboardInput {}

pub KeyboardInput is Stdin {
  fn read(self, _max_bytes: Int) -> Stdin.read {
    if queue.pop(keyboard) is :ok(keys) { :ok(keys) } else { :canceled }
  }

  fn read_into(self, edit _into: [u8]) -> Stdin.read_into { panic("the screen calls read") }

  fn open_file(self) -> Stdin.open_file { :stream }

  fn stat_file(self) -> Stdin.stat_file { :stream }
}

with Env = FakeEnv { vars: Map(), arguments: ["library.txt", "moves.txt"] },
  Fs, Disk, FileInfo, FileControl = disk_with_library(),
  Keyboard = queue.Queue<Keys>.new(100),
  Log = FakeLog.new(),
  Signals = FakeSignals.new(),
  Stderr = FakeStderr {},
  Stdin = KeyboardInput {},
  Stdout, Console = FakeStdout.new(),
  Terminal = FakeTerminal.new()

// Runs the program while `user` acts, and returns its exit code. If it's still running after that,
// Ctrl-C stops it.
pub fn session(user: fn()) -> u8 {
  Stdout.out.clear()
  (_, exit_code) = tasks.all(
    () => {
      wait(moment)
      user()
      press(ctrl_c)
    },
    () => main(),
  )

  _ = queue.drain(keyboard)
  exit_code
}

// Long enough for a lone Escape to be read, and far shorter than the time between looks at the
// disk.
const moment = 100ms

pub const ctrl_c = "\x03"

// Types these keys all at once, and lets the program deal with them.
pub fn press(keys: Str) {
  // The queue only fills once the program has ended, and then the keys are dropped.
  if not keys.is_empty() { _ = queue.try_put(keyboard, copy keys.bytes) }
  wait(moment)
}

pub fn wait(time: Duration) { _ = tasks.sleep(time) }

// The program has looked at the list on disk by the end of this.
pub fn wait_for_check() { wait(3s) }

pub fn screen() -> Text {
  var pane = tui.Pane.new(80, 24, 0)
  _ = pane.push(Stdout.out)
  pane.frame(0).text()
}

pub fn shows(text: Str) -> Bool { screen().contains(text) }

// Whether the last session wrote this at any time, on the screen or after it had closed.
pub fn has_written(text: Str) -> Bool { Stdout.out.contains(text) }

pub fn put_library(text: Str) { Fs.files["library.txt"] = copy text.bytes }

// Puts this in the list's file, or removes that.
pub fn put_list(contents: Str?) {
  _ = Fs.files.swap_remove("moves.txt")
  if contents is some(text) { Fs.files["moves.txt"] = copy text.bytes }
}

pub fn has_list() -> Bool { Fs.files.has("moves.txt") }

pub fn saved_moves() -> Text { Fs.files["moves.txt"].utf8_lossy() }

pub fn destinations_in(list: [u8]) -> List<Text> {
  list.utf8_lossy().lines().filter_map(line => copy (try line.strip_prefix("move to ")).cut(' ').0)
}

pub const warning = "# Make these moves in order. Saving again replaces any comments that you add."

// These make a move in the sample, and one in the example library.
pub const move_small = "{to_small}mBase\r\r"
pub const move_to_z = "/four_squares\rmZ\r\r"

pub const offers_w = "The list on disk isn't the one that l shows. Press w"
pub const changed_by_another = "another program has changed the list"
