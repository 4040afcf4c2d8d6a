// The entries that boards have reported, and that wait for a slower board or could be in a later
// event's lead. They're on disk, so a board can be away for as long as the disk has room.
import server/store
import ./reports { Entry }

const chunk_size = 256

data Chunk { entries: List<Entry> }

pub type Backlog {
  // A chunk's key is the time of its earliest entry, and then a serial number.
  chunks: store.Table<(Int, Int), Chunk, store.OnDisk> = store.Table(),
  next_serial: Int = 0,
}

pub Backlog is store.Tables

pub fn Backlog.new() -> Backlog { Backlog {} }

pub spec fn Backlog.entries(self) -> [Entry] { @chunks.entries().flat_map(row => row.1.entries) }

// How many times the backlog has this entry.
pub spec fn Backlog.count_of(self, entry: Entry) -> Int {
  claim result == @entries().count_of(entry)

  proof count_in_rows(@chunks.entries(), entry)

  @chunks.entries().sum(row => row.1.entries.count_of(entry))
}

// No chunk's key is before `time`, or after any of the chunk's entries.
pub spec fn Backlog.starts_at(self, time: Int) -> Bool {
  every key: (Int, Int) {
    if @chunks.row(key) is some(chunk) {
      time <= key.0 and every entry in chunk.entries { key.0 <= entry.time() }
    }
  }
}

pub proof fn nothing_is_earlier(backlog: Backlog, time: Int) {
  require backlog.starts_at(time)
  claim every entry: Entry {
    if entry.time() < time { backlog.count_of(entry) == 0 }
  }
}

// Tests use this to see that their runs fill several chunks.
pub fn Backlog.chunk_count(self) -> Size { @chunks.size() }

pub fn Backlog.add(edit self, take entries: List<Entry>) {
  // No entry is lost or repeated.
  claim every entry: Entry {
    @count_of(entry) == (old self).count_of(entry) + (old entries).count_of(entry)
  }

  claim every time: Int {
    if (old self).starts_at(time) and (every entry in old entries { time <= entry.time() }) {
      @starts_at(time)
    }
  }

  entries.sort_by_int(entry => entry.time())
  spec var done = 0
  for chunk in entries.chunks(chunk_size) {
    invariant 0 <= done <= entries.size
      and _rest.remaining().flat_map(part => part) == entries[done..]
    invariant every entry: Entry {
      @count_of(entry) == (old self).count_of(entry) + entries[..done].count_of(entry)
    }

    invariant every time: Int {
      if (old self).starts_at(time) and (every entry in old entries { time <= entry.time() }) {
        @starts_at(time)
      }
    }

    // The chunks follow one another.
    prove entries[..done + chunk.size] == entries[..done] + chunk
    spec done += chunk.size
    @chunks.insert((chunk[0].time(), @next_serial), Chunk { entries: copy chunk })
    @next_serial += 1
  }
}

// Returns a time up to which `from..to` has about `size` entries, or `to` if it has fewer.
pub fn Backlog.end_of_batch(self, from: Int, to: Int, size: Int) -> Int {
  var count = 0
  for row in @chunks.all().from(from).before(to) {
    if count >= size { return row.key().0 }
    count += row.value().entries.size
  }

  to
}

// Removes and returns the entries in `from..to`, along with some later ones. The backlog mustn't
// have any before `from`, which lets the walk skip the rows that earlier calls removed.
pub fn Backlog.take_entries(edit self, from: Int, to: Int) -> List<Entry> {
  // No entry is lost or repeated, and none that's before `to` stays behind.
  claim every entry: Entry {
    @count_of(entry) + result.count_of(entry) == (old self).count_of(entry)
  }

  claim if (old self).starts_at(from) { @starts_at(to) }

  var entries = List<Entry>()
  for (key, chunk) in @chunks.all().from(from).before(to).to_list() {
    invariant every entry: Entry {
      @count_of(entry) + entries.count_of(entry) == (old self).count_of(entry)
    }

    entries.extend(chunk.entries)
    @chunks.remove(key)
  }

  entries
}

proof fn count_in_rows(rows: [((Int, Int), Chunk)], entry: Entry) {
  claim rows.sum(row => row.1.entries.count_of(entry))
    == rows.flat_map(row => row.1.entries).count_of(entry)

  if rows.size > 0 { count_in_rows(rows[..rows.size - 1], entry) }
}
