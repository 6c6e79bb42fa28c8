// Reads and adds to a history that a game may be appending to. Runs of this command take turns by a
// lock on the file. The game takes none, so what it has added is looked for instead.
part of main

// The lock is let go before the replay, which can take seconds.
fn read_ledger(path: Path) -> Ledger { replay(read_history(path)) }

fn read_history(path: Path) -> List<u8> {
  file = io.open(path)
  file.lock(shared: true)  // Another run's line may be half written, or about to be withdrawn.
  read_waiting_for_last_line(file)
}

// The start of the game's write can be seen before its end, and looks just like a line that a crash
// cut short. So such a line is given this long to be finished.
const last_line_wait = 1s
const poll_interval = 10ms

// A last line that's still cut short after the wait is returned as it is, for `replay` to refuse.
fn read_waiting_for_last_line(file: io.File) -> List<u8> {
  var history = file.read_all()
  if not is_cut_short(history) or file.stat().kind is not :file { return history }
  for _ in 0..last_line_wait.ms() / poll_interval.ms() {
    added = read_from(file, history.size)
    if added.find('\n') is some(end) {
      history.extend(added[..end + 1])
      break
    }

    if Timer.sleep(poll_interval) is not :woke { break }
  }

  history
}

fn read_from(file: io.File, at: Size) -> List<u8> {
  var bytes = List<u8>()
  file.read_with(at: at, piece => bytes.extend(piece))
  bytes
}

// One run's turn at adding to a history. `ledger` has the events of the bytes in `seen`.
data Turn { path: Path, file: io.File, seen: List<u8>, ledger: Ledger }

// The history has changed in a way that this run can't take into account.
data Overtaken {}

fn Turn.begin(path: Path) -> Turn {
  file = io.open_to_write(path, create: false)
  if file.stat().kind is not :file { fail file.error(:not_file) }
  file.lock()
  seen = read_waiting_for_last_line(file)
  ledger = replay(seen)

  // A replay can take seconds, and a busy game is never quiet for so long.
  var turn = Turn { path, file, seen, ledger }
  turn.catch_up(read_from(turn.file, turn.seen.size))
  turn
}

// Records the events that the game has added. If one is bad, the next run says why.
fn Turn.catch_up(edit self, added: [u8]) {
  if ends_mid_line(@seen) and not added.is_empty() { fail Overtaken {} }
  record_lines(edit @ledger, added) catch BadLine(_) { fail Overtaken {} }
  @seen.extend(added)
}

// Adds the ledger's last event to the file, durably.
fn Turn.add_last_event(edit self) {
  event = @ledger.events[@ledger.events.size - 1]

  // The game writes no reversals, but it may log the very same repayment or waiver meanwhile. The
  // tab keeps its line from being confirmed or withdrawn in place of this one.
  line = line_after(@seen, event, mark: if event is :reversal(_) { "" } else { "\t" })
  start = @seen.size
  @append(line)
  @confirm(line) catch e {
    @withdraw(line, start)
    fail e
  }
}

// For a run that has no event to add. An earlier one may have been killed before its line reached
// the disk, or have had no room for the newline, which the game's next event needs.
fn Turn.finish_earlier_write(edit self) {
  if not ends_mid_line(@seen) { return @file.sync() }
  @append("\n")
  @confirm("\n")
}

// An `io.Appender` would fail whenever the game had added anything, and without saying whether it
// had written the line.
fn Turn.append(self, line: [u8]) {
  @check_name()  // Or a history that was moved away would get an empty file in its place.
  end = match FileControl.open_append(:path(@path), 0o600) {
    :ok(handle) => io.File.of(handle, @file.name)
    :failed(reason) => fail @file.error(reason)
  }

  now = end.stat()
  if not now.is_same_file(@file.stat()) or now.size != @seen.size { fail Overtaken {} }
  if FileControl.append(end.handle, line) is :failed(reason) { fail @file.error(reason) }
}

// Fails unless the line is on the disk just below the events that were seen, and those that the
// game has added since can follow it and end with a newline.
fn Turn.confirm(edit self, line: [u8]) {
  @file.sync()
  @check_name()
  added = read_from(@file, @seen.size)
  later = added.strip_prefix(line) else fail Overtaken {}
  @seen.extend(line)
  @catch_up(later)
  if ends_mid_line(@seen) { fail Overtaken {} }
}

fn Turn.check_name(self) {
  if not (io.stat(@path) is some(named) and named.is_same_file(@file.stat())) { fail Overtaken {} }
}

// Turns the line, which is at `start` or later, into a blank one. Cutting it off could take the
// game's next event with it.
fn Turn.withdraw(self, line: [u8], start: Size) {
  event = line.trim_chars("\n")
  at = read_from(@file, start).find_bytes(event) else return
  @file.write_at(start + at, " ".repeat(event.size))
  @file.sync()
}
