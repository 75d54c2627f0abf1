// The conductor's folder of charts, which serves one key at a time. A trip's name is used again, so
// a page can't say which day it's for. A hidden file says which key fetched the folder's pages.
import codec
import io
import sha256
import /share/chart { Chart, Label }
import /share/units { Name }
import /share/wire { Credential }

// Only `open` makes one, so no chart can be saved beside another key's.
pub type Folder { path: Path, owner: Text }

pub data Taken {}

pub Taken is Shown {
  fn text(self) -> LogLine { "the folder of charts no longer belongs to this key" }
}

// Makes the folder this key's. Any other key's charts are moved into the subfolder `earlier`.
pub fn open(path: Path, key: Credential) -> Folder {
  // Charts move exactly when the folder isn't this key's, and before the key is recorded. So a
  // start that's cut short is redone.
  claim if succeeds { belongs_to returned true or put_charts_away returned _ }
  claim before put_charts_away(_) { last belongs_to returned false }
  claim before io.save(_, _) { put_charts_away returned _ }

  // It's this key, in this folder, that's looked for and recorded.
  claim before belongs_to(folder, owner) {
    folder == path and owner == fingerprint(key) and io.lock returned _
  }

  claim before io.save(file, owner) { file == owner_file(path) and owner == fingerprint(key) }
  claim if succeeds { belongs_to returned true or io.save returned _ }
  claim if succeeds { result.path == path and result.owner == fingerprint(key) }
  claim never uses files except [
    io.make_folders,
    io.lock,
    belongs_to,
    io.Folder.open_to_edit,
    put_charts_away,
    io.save,
  ]

  io.make_folders(path)
  _lock = io.lock("{path}/")
  owner = fingerprint(key)
  if not belongs_to(path, owner) {
    put_charts_away(io.Folder.open_to_edit(path))
    io.save(owner_file(path), owner)
  }

  Folder { path, owner }
}

// Fails if another handheld has since been started on the folder, with another key.
pub fn Folder.save(self, ready: Chart) {
  claim before belongs_to(_, _) { io.lock returned _ }
  claim before io.save(_, _) { last belongs_to(@path, @owner) returned true }

  // The whole page is written under the chart's own name, by a save that a crash can't tear.
  claim before io.save(file, page, durable) {
    file == page_file(@path, ready.label) and page == ready.page() and durable
  }

  claim if succeeds { io.save returned _ }
  claim never uses files except [io.lock, belongs_to, io.save]

  _lock = io.lock("{@path}/")
  if not belongs_to(@path, @owner) { fail Taken {} }
  io.save(page_file(@path, ready.label), ready.page())
}

fn page_file(folder: Path, label: Label) -> Path { "{folder}/{label.trip}.{label.station}.txt" }

// This tells keys apart, and doesn't give away their secrets.
fn fingerprint(key: Credential) -> Text { codec.hex(sha256.sha256(key.id + key.secret)) + "\n" }

fn owner_file(folder: Path) -> Path { "{folder}/.key-fingerprint" }

fn belongs_to(folder: Path, owner: Str) -> Bool {
  claim if succeeds {
    result == any io.read(file, _) returned recorded {
      file == owner_file(folder) and recorded == owner.bytes
    }
  }

  // Only a missing record counts as another key's. One that can't be read is a failure.
  claim before io.read(file, _) { file == owner_file(folder) }
  claim if succeeds {
    io.read returned _ or io.read failed io.Error { reason: :missing, .. }
  }

  claim never uses files except [files.read]

  recorded = io.read(owner_file(folder)) catch io.Error { reason: :missing, .. } { return false }
  recorded == owner.bytes
}

fn put_charts_away(folder: io.Folder) {
  charts = folder.list_names().filter(name => is_chart(folder, name))
  if not charts.is_empty() { folder.make_folders("earlier") }
  for name in charts {
    folder.rename(name, "earlier/{name}", durable: false)
    folder.remove(name, durable: false)  // A rename does nothing if both names link to one file.
  }

  // These also cover the moves of a start that was killed before it got this far.
  folder.sync("earlier")
  folder.sync()
}

// A conductor's own file may be named like a chart, so its heading has to agree with its name.
fn is_chart(folder: io.Folder, name: Str) -> Bool {
  [trip, station, "txt"] = name.split('.').list() else return false
  if Name.of(trip) is none or Name.of(station) is none { return false }
  if folder.stat(name)?.kind is not some(:file) { return false }

  file = folder.open(name)
  ["FINAL", "PROVISIONAL"].any(status => {
    opening = "{status} chart for {station}, trip {trip}, edition "
    file.read_exact(0, opening.size) is some(found) and found == opening.bytes
  })
}
