// The vetoes that begin before the latest run does, which wait here until its first batch is
// settled (placing.stet). A margin can be many spans long, so they may not all fit in memory.
import server/store
import ./reports { Entry }
import ./runs { Run }

const chunk_size = 256
const chunks_per_sweep = 1_000

data Chunk { entries: List<Entry> }

pub type EarlyVetoes {
  // The keys are serial numbers. Those in `swept..first` are spent, and only wait to be removed.
  chunks: store.Table<Int, Chunk, store.OnDisk> = store.Table(),
  swept: Int = 0,
  first: Int = 0,
  count: Size = 0,  // how many chunks are in use, from `first` on
}

pub EarlyVetoes is store.Tables

pub fn EarlyVetoes.new() -> EarlyVetoes { EarlyVetoes {} }

pub spec fn EarlyVetoes.has(self, entry: Entry) -> Bool {
  opaque

  @has_before(@first + @count, entry)
}

spec fn EarlyVetoes.has_before(self, end: Int, entry: Entry) -> Bool {
  any key: Int {
    @first <= key < end and @chunks.row(key) is some(chunk) and chunk.entries.has(entry)
  }
}

pub spec fn EarlyVetoes.entries(self) -> [Entry] {
  opaque

  claim every entry: Entry { result.has(entry) == @has(entry) }

  @chunks.entries().filter(row => @first <= row.0 < @first + @count).flat_map(row => row.1.entries)
}

pub fn EarlyVetoes.add(edit self, entries: [Entry]) {
  claim every entry: Entry { @has(entry) == ((old self).has(entry) or entries.has(entry)) }

  var done = 0
  while done < entries.size {
    invariant 0 <= done <= entries.size
    invariant every entry: Entry {
      @has(entry) == ((old self).has(entry) or entries[..done].has(entry))
    }

    end = min(done + chunk_size, entries.size)
    @chunks.insert(@first + @count, Chunk { entries: copy entries[done..end] })
    @count += 1
    done = end
  }
}

// Returns the unmasked veto that ends last. Within the run, it covers all of the others.
pub fn EarlyVetoes.longest(self, run: Run) -> Entry? {
  claim if result is some(entry) { @has(entry) and not run.has_masked(entry) }
  claim every entry: Entry {
    if @has(entry) and not run.has_masked(entry) {
      result is some(last) and entry.end() <= last.end()
    }
  }

  var longest: Entry? = none
  for key in @first..@first + @count {
    invariant if longest is some(entry) { @has(entry) and not run.has_masked(entry) }
    invariant every entry: Entry {
      if @has_before(key, entry) and not run.has_masked(entry) {
        longest is some(last) and entry.end() <= last.end()
      }
    }

    var chunk = @chunks.get(key) else panic("only a spent chunk is removed")
    run.drop_masked(edit chunk.entries)
    if longest is some(entry) { chunk.entries.push(entry) }
    longest = chunk.entries.max_by(entry => entry.end())
  }

  longest
}

// Forgets every veto at once. Their rows are left for `sweep`.
pub fn EarlyVetoes.clear(edit self) {
  claim every entry: Entry { not @has(entry) }

  @first += @count
  @count = 0
}

pub fn EarlyVetoes.needs_sweep(self) -> Bool { @swept < @first }

// Removes some of the spent rows.
pub fn EarlyVetoes.sweep(edit self) {
  claim every entry: Entry { @has(entry) == (old self).has(entry) }

  end = min(@swept + chunks_per_sweep, @first)
  for key in @swept..end { @chunks.remove(key) }

  @swept = end
}
