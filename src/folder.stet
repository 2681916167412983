// The folder that a worker keeps: its layout, its saved state and the lots' records.
import bytes
import crc
import error
import file_details
import io
import json
import system
import ./factory { Factory }
import ./layout { Layout }
import ./records { Record }

pub type Folder { top: Path }

pub fn Folder.new(top: Path) -> Folder { Folder { top } }
pub fn Folder.socket(self) -> Path { "{@top}/socket" }

pub fn read_layout(path: Path) -> Layout {
  layout.parse(io.read(path)) catch layout.BadLayout(bad) {
    fail error.other("{path.display()}: {system.unquoted_line(bad.reason)}")
  }
}

pub fn Folder.layout(self) -> Layout { read_layout("{@top}/layout.json") }

// Returns none if no worker has run here yet.
pub fn Folder.load(self) -> Factory? {
  saved = io.read("{@top}/state") catch io.Error { reason: :missing, .. } {
    // Starting afresh would number lots from 1 again, and replace their records.
    if io.exists("{@top}/records") { fail error.other("there are records, but no saved state") }
    return none
  }

  decode_state(saved) else fail error.other("the saved state is damaged")
}

// A state that was put back from a backup would finish some lots again, or give out their numbers
// again, and replace their records.
pub fn Folder.check_records(self, factory: Factory) {
  names = io.list_names("{@top}/records") catch io.Error { reason: :missing, .. } { return }
  for number in names.filter_map(name => lot_number(name)) {
    is_unfinished = factory.lots.any(lot => lot.number == number)
    if is_unfinished or number > factory.lots_opened {
      fail error.other("the saved state is older than the record of L{number}")
    }
  }
}

// Returns none for a file that isn't a record.
fn lot_number(file_name: Str) -> Int? {
  label = try file_name.strip_suffix(".json")
  (try label.strip_prefix("L")).to_int()
}

// A folder that this worker has to itself. It's written through `opened`, so even a save that's
// under way can't reach another folder that takes its name.
pub type LockedFolder { top: Path, opened: io.Folder, lock: io.Lock }

// The system releases the lock however this process ends.
pub fn Folder.lock(self) -> LockedFolder {
  opened = io.Folder.open_to_edit(@top)
  lock = opened.lock(0s) catch io.Error { reason: :busy, .. } {
    fail error.other("another worker is using {@top.display()}")
  }

  LockedFolder { top: @top, opened, lock }
}

// Fails unless the name still leads to the folder that was locked.
fn LockedFolder.check_in_place(self) {
  if io.stat(@top) is some(named) and @opened.stat() is some(own) and named.is_same_file(own) {
    return
  }

  fail error.other("the folder {@top.display()} has been moved, removed or replaced")
}

// An open folder follows no links, so the operator's are looked up by name. What's found by name,
// here or as the worker starts, can only be trusted if the folder is still in place afterwards.
fn LockedFolder.write(self, name: Str, contents: [u8]) {
  claim if succeeds { io.Folder.save returned _ }
  claim before io.Folder.save(_, path, saved, _, durable) {
    durable
      and saved == contents
      and last file_details.resolve_inside_text(_, name, _) returned found
      and path == found
      and LockedFolder.check_in_place returned _
  }

  {
    path = file_details.resolve_inside_text(@top, name, :follow)
    @check_in_place()
    if path.cut_last('/') is (parent, some(_)) { @opened.make_folders(parent) }
    @opened.save(path, contents)
  } catch e {
    @check_in_place()
    fail e
  }
}

pub fn LockedFolder.save(self, factory: Factory) {
  claim if succeeds { LockedFolder.write returned _ }
  claim before LockedFolder.write(_, _, contents) { contents == encode_state(factory) }

  @write("state", encode_state(factory))
}

// This is followed by a checksum of the rest. The first versions saved just the rest.
const state_tag = "tealots\n"

fn encode_state(factory: Factory) -> List<u8> {
  body = bytes.encode(factory)
  var saved = copy state_tag.bytes
  saved.put_be32(crc.crc32(0, body))
  saved.extend(body)
  saved
}

fn decode_state(saved: [u8]) -> Factory? {
  checked = saved.strip_prefix(state_tag) else return bytes.try_decode<Factory>(saved)
  checksum = try checked.be32(0)
  body = checked[4..]
  if crc.crc32(0, body) == checksum { bytes.try_decode<Factory>(body) } else { none }
}

// The tests that a state is given as it's read never turn away one that the worker saved.
pub proof fn state_reads_back(factory: Factory) {
  claim decode_state(encode_state(factory)) == factory
}

fn record_name(label: Str) -> Text { "records/{label}.json" }
fn record_text(record: Record) -> Text { json.pretty(json.encode(record)) + "\n" }

// It's safe to do this again after a crash.
pub fn LockedFolder.file_record(self, record: Record) {
  // The whole record is saved, in a file that's named for its lot.
  claim if succeeds { LockedFolder.write returned _ }
  claim before LockedFolder.write(_, name, contents) {
    name == record_name(record.lot) and contents == record_text(record).bytes
  }

  @write(record_name(record.lot), record_text(record))
}
