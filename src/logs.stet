// Follows the CSV files in a folder as loggers add to them, and adds the board's own entries to
// one. They're the only record, so a board that's started again sees the same night.
import io
import xxh { Xxh64 }
import zone { Zone }
import ./ahead
import ./batch { Batch }
import ./entry { Entry }
import ./history { History }
import ./log_line { LineReader }
import ./site { Site }
import ./units { Minute }

const own_log = "board.csv"

// A warning gets one line of the screen, and more names could run off its end.
const names_per_warning = 3

// How far a file has been read. `hash` shows whether what was read is still there, and `stat` is
// the file as it was when that was last known. `is_unfinished` says that text with no line ending
// comes after that.
data Bookmark {
  stat: io.Stat,
  offset: Size = 0,
  line_count: Size = 0,
  hash: Xxh64 = Xxh64.new(),
  is_unfinished: Bool = false,
}

// A line that's warned of as dated in the future, `until` that minute. `skipped_before` is how many
// lines that can't be used had been read by then.
data Stray { file: Text, number: Size, until: Minute, skipped_before: Size }

pub type Logs {
  folder: Path,
  local: Zone,
  reader: LineReader,
  bookmarks: Map<Text, Bookmark> = Map(),
  pub readonly history: History = History.new(),
  // Entries that are in the history, but that couldn't be written yet.
  pub readonly unsaved: List<Entry> = [],
  // The lines that couldn't be used, and the last of them.
  skipped_count: Size = 0,
  last_skipped: Text = "",
  strays: List<Stray> = [],
  // The time of the last `sync`.
  now: Minute = 0,
  // What went wrong in the last `sync`.
  pub readonly failures: List<Text> = [],
}

pub fn Logs.new(folder: Path, site: Site, local: Zone) -> Logs {
  Logs { folder, local, reader: LineReader.new(site, local) }
}

// The entry counts at once, and is written by the next `sync`.
pub fn Logs.record(edit self, entry: Entry) {
  @history.add(entry, is_provisional: true)
  @unsaved.push(entry)
}

// Writes what's unsaved and reads what's new. The frost won't wait for a full disk or one bad file,
// so a failure is only noted, and tried again next time.
pub fn Logs.sync(edit self, now: Minute) {
  @now = now
  @strays.retain(stray => now < stray.until)
  @failures.clear()
  @save() catch e { @failures.push("Not saved: {e}") }
  names = @log_names() catch e { return @failures.push("Can't read {e}") }

  // A file that can't be looked at is reported when it's read, below.
  listed = Set.of(names)
  for name in @bookmarks.keys() {
    if listed.has(name) and (@has_only_grown(name) catch _ { true }) { continue }
    @start_over()
    break
  }

  var batch = Batch.new()
  for name in names {
    @read_on(name, edit batch) catch e { @failures.push("Can't read {e}") }
  }

  @history.add_all(batch)
}

pub fn Logs.warnings(self) -> List<Text> {
  var warnings = copy @failures
  sensors = @history.logged.keys().filter(sensor => ahead.is_ahead(@history, sensor, @now)).sorted()
  for names in sensors.chunks(names_per_warning) {
    warnings.push("Dead, as a logger's clock is ahead: {names.join(", ")}")
  }

  count = @skipped_count + @strays.size
  if count > 0 {
    warnings.push("Skipped {count.with_noun("line", "lines")}: {@last_reason()}")
  }

  warnings
}

fn Logs.last_reason(self) -> Text {
  if @strays.last() is some(stray) and stray.skipped_before == @skipped_count {
    return "line {stray.number} of {stray.file} is dated in the future"
  }

  @last_skipped
}

// Returns the files that end in text that hasn't been read. The board doesn't warn of them, since a
// logger may be in the middle of a line.
pub fn Logs.unfinished_files(self) -> List<Text> {
  @bookmarks.keys().filter(name => @bookmarks[name].is_unfinished)
}

pub fn Logs.unsaved_lines(self) -> Text {
  @unsaved.map(entry => log_line.write(entry, @local)).join("")
}

// A last line with no ending is marked and not removed, since a person may have typed it.
fn Logs.save(edit self) {
  if @unsaved.is_empty() { return }
  io.make_folders(@folder)
  var log = io.open_appender("{@folder}/{own_log}", wait: 1s)
  lead: Str = if log.size == 0 {
    log_line.header
  } else if log.file.read_exact(log.size - 1, 1) == "\n" {
    ""
  } else {
    log_line.cut_ending
  }

  log.add("{lead}{@unsaved_lines()}")
  log.sync()
  @unsaved.clear()
}

fn Logs.log_names(self) -> List<Text> {
  names = io.list_names(@folder) catch io.Error { reason: :missing, .. } { return [] }
  names.filter(name => name.lower_ascii().ends_with(".csv") and not name.starts_with("."))
}

// Returns whether nothing has happened to a file apart from growing, and if so, notes how it is
// now.
fn Logs.has_only_grown(edit self, name: Str) -> Bool {
  edit bookmark = @bookmarks[name]
  file = io.open("{@folder}/{name}")
  stat = file.stat()
  if stat == bookmark.stat { return true }
  if not stat.is_same_file(bookmark.stat) or stat.size <= bookmark.stat.size { return false }

  var hash = Xxh64.new()
  file.read_with(max_bytes: bookmark.offset, chunk => hash.add(chunk))
  if hash.digest() != bookmark.hash.digest() { return false }
  bookmark.stat = stat
  true
}

fn Logs.start_over(edit self) {
  @bookmarks.clear()
  @skipped_count = 0
  @strays.clear()
  @history = History.new()
  @keep_only_unsaved()
}

// Once an entry has been read back, only its line counts. Another board's lines may have come
// before it, and a restart would see them in that order.
fn Logs.keep_only_unsaved(edit self) {
  @history.forget_provisional()
  for entry in @unsaved { @history.add(entry, is_provisional: true) }
}

// A line isn't read until it has its ending, since "-1" may be the start of "-12.5".
fn Logs.read_on(edit self, name: Str, edit batch: Batch) {
  file = io.open("{@folder}/{name}")
  var bookmark = copy @bookmarks.get(name) else Bookmark { stat: file.stat() }
  var line = List<u8>()
  file.read_with(at: bookmark.offset, chunk => {
    for byte in chunk {
      line.push(byte)
      if byte != '\n' { continue }
      bookmark.offset += line.size
      bookmark.line_count += 1
      @add_line(name, bookmark.line_count, line, edit batch)
      bookmark.hash.add(line)
      line.clear()
    }

    @bookmarks[name] = bookmark
  })

  bookmark.is_unfinished = not line.trim().is_empty()
  @bookmarks[name] = bookmark
  if name == own_log { @keep_only_unsaved() }
}

fn Logs.add_line(edit self, name: Str, number: Size, line: [u8], edit batch: Batch) {
  entry = @reader.read(line) catch problem {
    @skipped_count += 1
    @last_skipped = "line {number} of {name} {problem.message}"
    return
  }

  found = entry else return
  batch.add(found, if name == own_log { none } else { name })
  until = ahead.stray_until(found)
  if @now < until {
    @strays.push(Stray { file: name, number, until, skipped_before: @skipped_count })
  }
}
