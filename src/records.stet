// What's kept of a valley between runs of the program.
import bytes { Bytes }
import crc
import ./game { Game }
import ./moves { Move }

// A game under way. Making its moves again gives back both the game and all that she could undo.
pub data Progress {
  summer_start: Game,
  moves: List<Move> = [],
  // The news of the spring that began this summer, if she hasn't been shown it yet.
  news: Text? = none,
}

// Returns the game as she left it, and passes on the one before each move. A caller that only reads
// a file keeps none of those, since they're large. Fails with a Refusal if there's a move that she
// couldn't have made.
pub fn Progress.replay(self, on_earlier: fn(take Game)) -> Game {
  var current = copy @summer_start
  for move in @moves {
    next = move.made_in(current)
    on_earlier(replace(edit current, next))
  }

  current
}

pub data Record { seed: u32, progress: Progress? = none, best: Size? = none }

pub fn Record.is_empty(self) -> Bool { @progress is none and @best is none }

pub fn Record.without_news(self) -> Record {
  Record { ..self, progress: @progress.map(progress => Progress { ..progress, news: none }) }
}

// What a valley's file holds, followed by a checksum. `played` is when she last played there, which
// gives its place in the list.
pub data Entry { record: Record, played: Moment }
pub Entry is Bytes { is_saved = true }

pub fn Entry.unplayed(seed: u32) -> Entry {
  Entry { record: Record { seed }, played: Moment.epoch() }
}

// Every change counts as play, apart from her having read the spring's news.
pub fn Entry.updated(self, take record: Record, now: Moment) -> Entry {
  played = if record.without_news() == @record.without_news() { @played } else { now }
  Entry { record, played }
}

const checksum_size = 4

pub fn Entry.to_bytes(self) -> List<u8> {
  var contents = bytes.encode(self)
  contents.put_be32(crc.crc32(0, contents))
  contents
}

// Returns the entry, and the game that its moves lead to if one is under way. Returns none if the
// contents were cut short or altered, are another valley's or can't be played.
pub fn decode(contents: [u8], seed: u32) -> (Entry, Game?)? {
  end = try Size.of(contents.size - checksum_size)
  if contents.be32(end) != crc.crc32(0, contents[..end]) { return none }

  entry = try bytes.try_decode<Entry>(contents[..end])
  if entry.record.seed != seed { return none }

  progress = entry.record.progress else return (entry, none)
  current = progress.replay(_ => {}) catch _ { return none }
  if current.seed == seed { (entry, current) } else { none }
}

pub fn Entry.from_bytes(contents: [u8], seed: u32) -> Entry? {
  (entry, _) = try decode(contents, seed)
  entry
}

// What's read from a file that nobody has touched is just what was written there.
pub proof fn an_entry_reads_back(entry: Entry, seed: u32) {
  claim if Entry.from_bytes(entry.to_bytes(), seed) is some(found) { identical(found, entry) }
}
