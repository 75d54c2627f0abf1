// The conductor's folder of charts, which serves one key at a time. A trip's name is used again, so
// a page can't say which day it's for. A hidden file says which key fetched the folder's pages.
//
// layout.stet says where a page and its receipt can be, and earlier.stet gives the steps of a
// change of keys.
import bytes { Bytes }
import codec
import file_trees
import io
import sha256
import /share/chart { Chart, Edition, Label }
import /share/units { Name }
import /share/wire { Credential }

part layout, receipt, earlier

// Only `open` makes one, so no chart can be saved beside another key's.
pub type Folder { path: Path, owner: Fingerprint }

pub data Taken {}

pub Taken is Shown {
  fn text(self) -> LogLine { "the folder of charts no longer belongs to this key" }
}

// Makes the folder this key's. Any other key's charts are moved into the subfolder `earlier`, and
// this key's come back from there.
pub fn open(path: Path, key: Credential) -> Folder {
  // Charts move exactly when the folder isn't this key's, and before the key is recorded. So a
  // start that's cut short is redone.
  claim if succeeds { belongs_to returned true or put_charts_away returned _ }
  claim before put_charts_away(_) { last belongs_to returned false }
  claim before io.save(_, _) { put_charts_away returned _ }

  // Nothing leaves view until `earlier` has room for it, and the marker has been written.
  claim before begin_change(_) { make_room returned _ }
  claim before put_charts_away(_) { begin_change returned _ }

  // Charts come back only for this key, and only once the folder is its own. No start succeeds
  // while a change of keys is unfinished.
  claim before finish_change(_, owner) {
    owner == fingerprint(key) and (belongs_to returned true or io.save returned _)
  }

  claim if succeeds {
    finish_change returned _ or last io.exists(marker_file(path)) returned false
  }

  // It's this key, in this folder, that's looked for and recorded.
  claim before belongs_to(folder, owner) {
    folder == path and owner == fingerprint(key) and io.lock returned _
  }

  claim before io.Folder.open_to_edit(opened) { opened == path }
  claim before io.save(file, record) {
    file == owner_file(path) and record == fingerprint(key).record()
  }

  claim if succeeds { belongs_to returned true or io.save returned _ }
  claim if succeeds { result.path == path and result.owner == fingerprint(key) }
  claim never uses files except [
    io.make_folders,
    io.lock,
    belongs_to,
    io.Folder.open_to_edit,
    make_room,
    begin_change,
    put_charts_away,
    io.save,
    io.exists,
    finish_change,
  ]

  io.make_folders(path)
  _lock = io.lock("{path}/")
  owner = fingerprint(key)
  if not belongs_to(path, owner) {
    folder = io.Folder.open_to_edit(path)
    make_room(folder)
    begin_change(folder)
    put_charts_away(folder)
    io.save(owner_file(path), owner.record())
  }

  // This may also be a change to another key that was cut short, with some of these charts away.
  if io.exists(marker_file(path)) { finish_change(io.Folder.open_to_edit(path), owner) }

  Folder { path, owner }
}

// Another handheld may have been started on the folder. This fails if that had another key, and
// returns false if it had this one, and has saved a higher edition.
pub fn Folder.save(self, stop: u8, ready: Chart) -> ignorable Bool {
  claim before belongs_to(_, _) { io.lock returned _ }
  claim before io.save(_, _) { last belongs_to(@path, @owner) returned true }
  claim before Folder.add_receipt(_, _) { last belongs_to(@path, @owner) returned true }

  // The folder is checked for a higher edition once this key's charts are all back in it.
  claim before finish_change(_, owner) {
    owner == @owner and last belongs_to(@path, @owner) returned true
  }

  claim before Folder.has_higher_edition(_, _, _) {
    finish_change returned _ or last io.exists(marker_file(@path)) returned false
  }

  claim before io.save(_, _) {
    last Folder.has_higher_edition(_, stop, ready.label.edition) returned false
  }

  // The old page and the new one both have receipts while one replaces the other. So a crash costs
  // neither.
  claim before io.save(_, _) {
    last Folder.add_receipt(_, receipt) returned _
      and receipt.stop == stop
      and identical(receipt.chart, ready)
  }

  claim before Folder.remove_other_receipts(_, _) { io.save returned _ }

  // The whole page is written under the chart's own name, by a save that a crash can't tear.
  claim before io.save(file, page, durable) {
    file == page_file(@path, ready.label) and page == ready.page() and durable
  }

  claim if succeeds {
    if result { io.save returned _ } else { Folder.has_higher_edition returned true }
  }

  claim never uses files except [
    io.lock,
    belongs_to,
    io.exists,
    io.Folder.open_to_edit,
    finish_change,
    Folder.has_higher_edition,
    Folder.add_receipt,
    io.save,
    Folder.remove_other_receipts,
  ]

  _lock = io.lock("{@path}/")
  if not belongs_to(@path, @owner) { fail Taken {} }

  // A change to another key that was cut short may have put the higher edition away.
  if io.exists(marker_file(@path)) { finish_change(io.Folder.open_to_edit(@path), @owner) }
  if @has_higher_edition(stop, ready.label.edition) { return false }

  receipt = Receipt { stop, chart: ready }
  @add_receipt(receipt)
  io.save(page_file(@path, ready.label), ready.page())
  @remove_other_receipts(receipt)
  true
}

fn belongs_to(folder: Path, owner: Fingerprint) -> Bool {
  claim if succeeds {
    result == any io.read(file, _) returned recorded {
      file == owner_file(folder) and recorded == owner.record().bytes
    }
  }

  // Only a missing record counts as another key's. One that can't be read is a failure.
  claim before io.read(file, _) { file == owner_file(folder) }
  claim if succeeds {
    io.read returned _ or io.read failed io.Error { reason: :missing, .. }
  }

  claim never uses files except [files.read]

  recorded = io.read(owner_file(folder)) catch io.Error { reason: :missing, .. } { return false }
  recorded == owner.record().bytes
}

// A conductor's own file may be named like a chart, so its heading has to agree with its name.
fn is_chart(folder: io.Folder, name: Str) -> Bool {
  [trip, station, "txt"] = name.split('.').list() else return false
  if Name.of(trip) is none or Name.of(station) is none { return false }
  if folder.stat(name)?.kind is not some(:file) { return false }

  file = folder.open(name)
  ["FINAL", "PROVISIONAL"].any(status => {
    opening = "{status} chart for {station}, trip {trip}, edition "
    file.read_exact(0, opening.size) is some(found) and found == opening.bytes
  })
}

// ## The charts that it has

// Returns the chart for each stop whose page is still as this key saved it.
pub fn Folder.saved_charts(self) -> Map<u8, Chart> {
  claim if succeeds {
    every stop, chart in result {
      any Folder.receipt_to_resume(_, _, _) returned found {
        found is some(receipt) and receipt.stop == stop and identical(receipt.chart, chart)
      }
    }
  }

  claim before Folder.receipt_to_resume(checker, _, _) {
    identical(checker, self) and io.lock returned _
  }

  claim before io.Folder.open_to_read(opened) { opened == @path }
  claim never uses files except [files.read, io.lock]

  _lock = io.lock("{@path}/")
  folder = io.Folder.open_to_read(@path)
  var charts = Map<u8, Chart>()
  names = folder.list_names(receipts) catch io.Error { reason: :missing, .. } { return charts }
  for name in names {
    found = @receipt_to_resume(folder, name) catch e {
      if e.reason is not :missing { Log.line("a saved chart counts as missing: {e}") }
      continue
    }

    if found is some(receipt) { charts.put(receipt.stop, receipt.chart) }
  }

  charts
}

// Whether the stop's page is intact, and of a higher edition than that.
fn Folder.has_higher_edition(self, stop: u8, edition: Edition) -> Bool {
  claim never uses files except [files.read]

  folder = io.Folder.open_to_read(@path)
  for name in files_in(folder, receipts) {
    number = edition_in(name, stop) else continue
    if number <= edition { continue }
    if intact_receipt(folder, @owner, "{receipts}/{name}") is not none { return true }
  }

  false
}
