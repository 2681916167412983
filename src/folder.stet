// The folder that a worker keeps: its layout, its saved state and the lots' records.
import bytes
import crc
import error
import io
import json
import system
import ./factory { Factory }
import ./layout { Layout }
import ./records { Record }

pub type Folder { top: Path }

pub fn Folder.new(top: Path) -> Folder { Folder { top } }
pub fn Folder.socket(self) -> Path { "{@top}/socket" }

pub fn read_layout(path: Path) -> Layout {
  layout.parse(io.read(path)) catch layout.BadLayout(bad) {
    fail error.other("{path.display()}: {system.unquoted_line(bad.reason)}")
  }
}

pub fn Folder.layout(self) -> Layout { read_layout("{@top}/layout.json") }

// The system releases the lock however this process ends.
pub fn Folder.lock(self) -> io.Lock {
  io.lock("{@top}/", 0s) catch io.Error { reason: :busy, .. } {
    fail error.other("another worker is using {@top.display()}")
  }
}

// Returns none if no worker has run here yet.
pub fn Folder.load(self) -> Factory? {
  saved = io.read("{@top}/state") catch io.Error { reason: :missing, .. } {
    // Starting afresh would number lots from 1 again, and replace their records.
    if io.exists("{@top}/records") { fail error.other("there are records, but no saved state") }
    return none
  }

  decode_state(saved) else fail error.other("the saved state is damaged")
}

// A state that was put back from a backup would finish some lots again, or give out their numbers
// again, and replace their records.
pub fn Folder.check_records(self, factory: Factory) {
  names = io.list_names("{@top}/records") catch io.Error { reason: :missing, .. } { return }
  for number in names.filter_map(name => lot_number(name)) {
    is_unfinished = factory.lots.any(lot => lot.number == number and lot.stage is not :finished)
    if is_unfinished or number > factory.lots_opened {
      fail error.other("the saved state is older than the record of L{number}")
    }
  }
}

// Returns none for a file that isn't a record.
fn lot_number(file_name: Str) -> Int? {
  label = try file_name.strip_suffix(".json")
  (try label.strip_prefix("L")).to_int()
}

pub fn Folder.save(self, factory: Factory) {
  claim if succeeds { io.save returned _ }
  claim before io.save(_, contents, durable) { durable and contents == encode_state(factory) }

  io.save("{@top}/state", encode_state(factory))
}

// This is followed by a checksum of the rest. The first versions saved just the rest.
const state_tag = "tealots\n"

fn encode_state(factory: Factory) -> List<u8> {
  body = bytes.encode(factory)
  var saved = copy state_tag.bytes
  saved.put_be32(crc.crc32(0, body))
  saved.extend(body)
  saved
}

fn decode_state(saved: [u8]) -> Factory? {
  checked = saved.strip_prefix(state_tag) else return bytes.try_decode<Factory>(saved)
  checksum = try checked.be32(0)
  body = checked[4..]
  if crc.crc32(0, body) == checksum { bytes.try_decode<Factory>(body) } else { none }
}

// The tests that a state is given as it's read never turn away one that the worker saved.
pub proof fn state_reads_back(factory: Factory) {
  claim decode_state(encode_state(factory)) == factory
}

fn Folder.record_path(self, label: Str) -> Path { "{@top}/records/{label}.json" }
fn record_text(record: Record) -> Text { json.pretty(json.encode(record)) + "\n" }

// It's safe to do this again after a crash.
pub fn Folder.file_record(self, record: Record) {
  // The whole record is saved, in a file that's named for its lot.
  claim if succeeds { io.save returned _ }
  claim before io.save(path, contents, durable) {
    durable and path == @record_path(record.lot) and contents == record_text(record).bytes
  }

  io.make_folders("{@top}/records")
  io.save(@record_path(record.lot), record_text(record))
}
