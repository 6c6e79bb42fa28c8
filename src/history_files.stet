// Reads and writes a history as JSON Lines: one event on each line, oldest first.
import json
import ./events { Event, Reversal }
import ./ledger { Ledger }

pub data BadLine { number: Int, problem: Text }

pub BadLine is Shown {
  fn text(self) -> Text { "line {@number}: {@problem}" }
}

pub fn replay(history: [u8]) -> Ledger {
  var ledger = Ledger.new()
  record_lines(edit ledger, history)
  ledger
}

// Stops at the first bad line, since every later event may depend on it. An unknown field is an
// error too, or a misspelled "items" would turn into a gift of nothing but coins.
pub fn record_lines(edit ledger: Ledger, lines: [u8]) {
  var number = 0
  for line in lines.split('\n') {
    number += 1
    if line.trim().is_empty() { continue }
    event = json.decode_strict<Event>(line) catch e {
      // The decoder sees one line at a time, so its own line number would mislead. It comes after
      // the path of a field that's nested.
      fail BadLine { number, problem: "{e}".replace("line 1: ", "") }
    }

    ledger.record(event) catch e { fail BadLine { number, problem: "{e}" } }
  }
}

// Returns what to add to the history, so that it ends with this event. `mark` is white space to end
// its line with.
pub fn line_after(history: [u8], event: Event, mark: Str = "") -> List<u8> {
  concat([if ends_mid_line(history) { "\n" } else { "" }, line_of(event), mark, "\n"])
}

// The event's own JSON, except that a reversal has its policy's written form.
fn line_of(event: Event) -> Text {
  :reversal(Reversal { purchase, policy, bad_faith, taken }) = event else return json.encode(event)
  var line = json.object()
    .put("type", "reversal")
    .put("purchase", purchase)
    .put("policy", policy.written())
    .put("bad_faith", bad_faith)
  if taken is some(recorded) { line = line.put("taken", recorded) }
  line.finish()
}

pub fn ends_mid_line(history: [u8]) -> Bool {
  not history.is_empty() and not history.ends_with("\n")
}

// The last line has no newline, and isn't whole without it.
pub fn is_cut_short(history: [u8]) -> Bool {
  last = history[(history.find_last('\n') else -1) + 1..]
  if last.trim().is_empty() { return false }
  _ = json.parse(last) catch _ { return true }
  false
}
