// The entries that boards have reported, and that wait for a slower board. They're on disk, so a
// board can be away for as long as the disk has room.
import server/store
import ./reports { Entry }

const chunk_size = 256

data Chunk { entries: List<Entry> }

pub type Backlog {
  // A chunk's key is the time of its earliest entry, and then a serial number.
  chunks: store.Table<(Int, Int), Chunk, store.OnDisk> = store.Table(),
  next_serial: Int = 0,
}

pub Backlog is store.Tables

pub fn Backlog.new() -> Backlog { Backlog {} }

pub fn Backlog.chunk_count(self) -> Size { @chunks.size() }

pub fn Backlog.add(edit self, take entries: List<Entry>) {
  entries.sort_by_int(entry => entry.time())
  for chunk in entries.chunks(chunk_size) {
    @chunks.insert((chunk[0].time(), @next_serial), Chunk { entries: copy chunk })
    @next_serial += 1
  }
}

// Returns a time up to which `from..to` has about `size` entries, or `to` if it has fewer.
pub fn Backlog.end_of_batch(self, from: Int, to: Int, size: Int) -> Int {
  var count = 0
  for row in @chunks.all().from(from).before(to) {
    if count >= size { return row.key().0 }
    count += row.value().entries.size
  }

  to
}

// Removes and returns the entries in `from..to`, along with some later ones. The backlog mustn't
// have any before `from`, which lets the walk skip the rows that earlier calls removed.
pub fn Backlog.take_entries(edit self, from: Int, to: Int) -> List<Entry> {
  var entries = List<Entry>()
  for (key, chunk) in @chunks.all().from(from).before(to).to_list() {
    entries.extend(chunk.entries)
    @chunks.remove(key)
  }

  entries
}
