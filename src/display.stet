// Writes to the terminal in a way that a signal can always interrupt.
//
// The usual ScreenIo blocks the whole program until the terminal has taken its text, so one that
// has stalled would keep the last save from being made.
import screen_io { ScreenIo }
import system { Stdout }
import terminal

// What the terminal has yet to take.
pub data Unsent { bytes: List<u8> = [] }

fn Unsent.add(edit self, more: [u8]) { @bytes.extend(more) }
fn Unsent.remove_all(edit self) -> List<u8> { replace(edit @bytes, []) }

pub shared port Backlog = Unsent { add, remove_all }

type Postponed {}

Postponed is Stdout {
  forward write_unbuffered

  fn write(self, data: [u8]) { Backlog.add(data) }
  fn flush(self) -> Stdout.flush { :done }
}

// Wraps the screen's own ScreenIo.
pub data Interruptible { screen: terminal.Screen }

pub Interruptible is ScreenIo {
  forward size, palette, is_full_screen, hold, release, read

  fn write(self, text: Str) { Backlog.add(text) }

  fn draw(self, text: Str) -> ScreenIo.draw { send(text) }

  // This writes too, to take the screen back if the program was stopped and resumed.
  fn wait_for_resize(self) -> ScreenIo.wait_for_resize {
    is_resized = with Stdout = Postponed {} { @screen.wait_for_resize() }
    if is_resized { :resized } else { :canceled }
  }

  // Suspending blocks, so it only begins once the terminal has taken the backlog.
  fn suspend(self) -> ScreenIo.suspend {
    _ = send("")
    ScreenIo.suspend()
  }
}

// Sends the backlog and then this text. If that's cut short once the text has begun, the rest joins
// the backlog, since `draw` has to take all of it or none.
fn send(text: Str) -> ScreenIo.draw {
  earlier = Backlog.remove_all()
  bytes = concat([earlier, text])
  sent = match Stdout.write_unbuffered(bytes, 0) {
    // A terminal that has closed is noticed by the next read.
    :done | :failed(_) => bytes.size
    :torn(count) => count
    :timed_out | :canceled | :malformed => 0
  }

  is_taken = sent > earlier.size or sent == bytes.size
  Backlog.add(if is_taken { bytes[sent..] } else { earlier[sent..] })
  if is_taken { :done } else { :canceled }
}

// Blocks until the terminal has taken the backlog.
pub fn finish() { Stdout.write(Backlog.remove_all()) }
