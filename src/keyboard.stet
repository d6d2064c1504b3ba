// Reads the keys as they're typed, in a task of its own, and keeps them until the view is ready.
import screen_io { ScreenIo }
import system { Stdin }
import tasks
import extra/tui
import ./key_time { KeyTime }
import ./strokes { Stroke }

// How long each read waits for a key. One that finds none shows that the next key came later.
const read_wait = 20ms

// A terminal holds no more than this, so one read takes all that has been typed.
const max_read_bytes = 1 << 16

const arrived = tasks.Notify.new()

pub shared port Keys = Backlog { add, close, take_bytes, take_time }

pub type Backlog {
  unread: List<u8> = [],
  // The keys that the view hasn't yet asked about.
  times: Deque<(tui.Event, KeyTime)> = Deque(),
  is_closed: Bool = false,
}

pub fn Backlog.new() -> Backlog { Backlog {} }

fn Backlog.add(edit self, stroke: Stroke, time: KeyTime) {
  @unread.extend(stroke.bytes)
  @times.push_back((stroke.event, time))
  arrived.wake_all()
}

fn Backlog.close(edit self) {
  @is_closed = true
  arrived.wake_all()
}

// Returns none if there's nothing to read yet.
fn Backlog.take_bytes(edit self, max_bytes: Size) -> ScreenIo.read? {
  if @unread.is_empty() {
    return if @is_closed { :closed } else { none }
  }

  rest = @unread.split_off(min(max_bytes, @unread.size))
  :bytes(replace(edit @unread, rest))
}

// This skips any keys that the view wasn't given, such as one that only redraws the screen.
fn Backlog.take_time(edit self, key: tui.Event) -> KeyTime? {
  while @times.pop_front() is some((event, time)) {
    if event == key { return time }
  }

  none
}

// Returns when the view's next key was typed. Call it once for each.
pub fn time_of(key: tui.Event) -> KeyTime {
  Keys.take_time(key) else panic("the view's keys all come from the backlog")
}

// This is the same terminal, with its keys taken from the backlog.
pub data Buffered {}

pub Buffered is ScreenIo {
  forward size, palette, is_full_screen, hold, release, draw, write, wait_for_resize, suspend

  fn read(self, max_bytes: Size) -> ScreenIo.read {
    :ok(found) = arrived.wait_for_item(() => Keys.take_bytes(max_bytes)) else return :canceled
    found
  }
}

// Fills the backlog until it's canceled. Keys may have been waiting `since` an earlier time.
pub fn listen(since: Moment) {
  read_keys(since)
  Keys.close()

  // If this task ended, that would cancel the view before it had taken the last keys.
  _ = tasks.sleep(forever)
}

fn read_keys(since: Moment) {
  var parser = tui.InputParser.new(max_read_bytes)
  var time = KeyTime { earliest: since, latest: since }
  while not tasks.is_canceled() {
    began = Clock.now()
    match tasks.limit_waits(read_wait, () => Stdin.read(max_read_bytes)) {
      :ok(bytes) => {
        parser.push(bytes)
        time.latest = Clock.now()
      }
      :timed_out => if parser.next_timeout() is some(wait) and began - time.latest >= wait {
        parser.flush()
      }
      :closed | :failed(_) | :canceled | :malformed => return
    }

    for stroke in strokes.take_all(edit parser) { Keys.add(stroke, time) }

    // The program may have been held up during the read, so only its beginning is known to be
    // clear.
    if not parser.is_waiting() { time.earliest = began }
  }
}
