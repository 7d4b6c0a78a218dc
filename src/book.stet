// The ledger's file. It has a line of JSON for each entry, and the ledger is what those add up to.
// So a file that was edited by hand has to pass the same rules as the keyboard.
import io
import json
import ./entries { Entry }
import ./ledger { Ledger }
import ./refusal { Refusal }

// `contents` is what the file held when it was last read or saved.
pub type Book {
  pub readonly entries: List<Entry> = [],
  pub readonly ledger: Ledger = Ledger.new(),
  contents: List<u8> = [],
}

pub data BadLine { number: Int, reason: Text }

// The file no longer holds the book that a change was based on.
pub data Outdated {}

pub fn BadLine.message(self) -> Text { "line {@number} isn't a valid entry: {@reason}" }

// A file that doesn't exist yet is an empty book.
pub fn load(path: Path) -> Book {
  contents = io.read(path) catch io.Error { reason: :missing, .. } { return Book {} }
  parse(contents)
}

fn parse(contents: [u8]) -> Book {
  claim if succeeds { result.contents == contents }

  var book = Book { contents }
  for index, line in contents.split('\n').list() {
    if line.trim().is_empty() { continue }
    entry = json.decode_saved<Entry>(line) catch e {
      fail BadLine { number: index + 1, reason: "{e}" }
    }

    entry.apply(edit book.ledger) catch refusal {
      fail BadLine { number: index + 1, reason: refusal.message() }
    }

    book.entries.push(entry)
  }

  book
}

pub fn Book.is_outdated(self, path: Path) -> Bool { io.read(path) != @contents }

// Returns the book with one more entry, once that's on the disk.
pub fn Book.record(self, path: Path, entry: Entry) -> Book {
  claim fails Refusal == not entry.action.is_allowed(@ledger)
  claim if succeeds {
    result.entries == @entries + [entry] and entry.was_applied(@ledger, result.ledger)
  }

  // What's saved is all that the file had, and then the entry on a line of its own.
  claim before Book.replace_file(_, _, next) {
    entry.action.is_allowed(@ledger) and adds_line(@contents, next.contents, entry)
  }

  claim if succeeds { has_saved(self, path, result) }
  claim never uses files except [Book.replace_file]

  var next = copy self
  entry.apply(edit next.ledger)
  next.entries.push(entry)
  if next.contents.last() is some(byte) and byte != '\n' { next.contents.push('\n') }
  next.contents.extend("{json.encode(entry)}\n")
  @replace_file(path, next)
  next
}

spec fn has_saved(before: Book, path: Path, after: Book) -> Bool {
  any Book.replace_file(was, to, next) returned _ {
    was.contents == before.contents and to == path and next.contents == after.contents
  }
}

spec fn adds_line(before: [u8], after: [u8], entry: Entry) -> Bool {
  ended = if before.size == 0 or before.last() == '\n' { before } else { before + ['\n'] }
  ended.is_prefix_of(after)
    and after.size > ended.size
    and after.last() == '\n'
    and json.spells(after[ended.size..after.size - 1], entry)
}

// Returns the book without its last entry, once that's gone from the disk.
pub fn Book.undo(self, path: Path) -> Book {
  require not @entries.is_empty()
  claim before Book.replace_file(_, _, next) { drops_line(@contents, next.contents) }
  claim if succeeds {
    drops_line(@contents, result.contents) and has_saved(self, path, result)
  }

  claim never uses files except [Book.replace_file]

  (_, last_line) = @contents.trim_end().cut_last('\n')
  kept = if last_line is some(line) { @contents.trim_end().size - line.size } else { 0 }
  next = parse(@contents[..kept]) catch _ { panic("these lines have been replayed before") }

  // Without this, the search for the proof is long enough to fail.
  prove next.contents == @contents[..kept] and drops_line(@contents, @contents[..kept])
  @replace_file(path, next)
  next
}

// Whole lines are kept, and what goes is a single line and any blank space after it.
spec fn drops_line(before: [u8], after: [u8]) -> Bool {
  end = before.trim_end().size
  after.is_prefix_of(before)
    and (after.size == 0 or after.last() == '\n')
    and (after.size < end or end == 0)
    and every at in after.size..end { before[at] != '\n' }
}

// Another terminal may have the same file open, and its entries mustn't be overwritten.
fn Book.replace_file(self, path: Path, next: Book) {
  claim if succeeds { io.update(path: path) returned _ }
  claim io.update.calls.size == 1
  claim never uses files except [io.update]

  io.update(path, wait: 5s, found => {
    claim if succeeds { (found else []) == @contents and result == next.contents }

    if found is some(contents) {
      if contents != @contents { fail Outdated {} }
    } else if not @contents.is_empty() {
      fail io.error(path, :missing)
    }

    copy next.contents
  })
}
