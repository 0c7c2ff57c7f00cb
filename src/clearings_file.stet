// Where a state folder keeps its clearings. They can't go in the log, since a run holds that all
// day. The file is a checksum and then the clearings. It's replaced whole, so a crash never leaves
// a part.
import bytes
import cores
import crc
import io
import ./clearings { Clearing, Clearings }

const checksum_size = 4

pub data Damaged {}

fn path_in(folder: Path) -> Path { "{folder}/cleared" }

pub fn read(folder: Path) -> Clearings { decode(read_bytes(folder)) }

// Returns the clearings that go further than the known ones, or none if this task is canceled.
// Other threads do the work, so that neither a slow disk nor a long file holds up a purchase.
pub fn read_news(folder: Path, known: Frozen<Clearings>) -> List<Clearing>? {
  saved = cores.without_blocking(() => read_bytes(folder)) catch cores.Interrupted(_) {
    return none
  }

  cores.compute(() => decode(saved).beyond(known.value))
}

// There's no file until a card has been cleared.
fn read_bytes(folder: Path) -> List<u8>? {
  io.read(path_in(folder)) catch io.Error { reason: :missing, .. } { none }
}

// Returns true once the clearing would outlast a power cut, or false if another command has just
// cleared as much.
pub fn add(folder: Path, clearing: Clearing) -> Bool {
  claim if succeeds and result { io.save returned _ or io.save_private returned _ }
  claim never uses files except [files.read, io.lock, io.save, io.save_private]

  _turn = io.lock("{folder}/")
  saved = read_bytes(folder)
  var all = decode(saved)
  if all.covers(clearing.card, clearing.through) { return false }
  all.add(clearing)

  // It starts as private as the log, and keeps any rights that it's given later.
  if saved is none {
    io.save_private(path_in(folder), encode(all))
  } else {
    io.save(path_in(folder), encode(all))
  }

  true
}

fn encode(all: Clearings) -> List<u8> {
  body = bytes.encode(all)
  concat([crc.crc32(0, body).be_bytes(), body])
}

fn decode(saved: [u8]?) -> Clearings {
  contents = saved else return Clearings.new()
  checksum = contents.be32(0) else fail Damaged {}
  body = contents[checksum_size..]
  if crc.crc32(0, body) != checksum { fail Damaged {} }
  bytes.try_decode<Clearings>(body) else fail Damaged {}
}
