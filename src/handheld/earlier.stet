// The subfolder `earlier`, where the other keys' charts are. A page's receipt is kept there too, so
// deleting `earlier` deletes every copy of its passengers' names.
//
// `open` changes the folder's key in these steps, and holds its lock throughout:
//
// 1. `make_room` hides each page in `earlier` whose name is about to be taken.
// 2. `begin_change` writes the marker.
// 3. `put_charts_away` moves the old key's receipts into `earlier`, and then its pages.
// 4. The new key is recorded, and from then on the folder is its own.
// 5. `finish_change` brings back each of the new key's pages, followed by its receipt. It then
//    removes that key's leftovers in `earlier`, and last of all the marker.
//
// A start may be cut short anywhere. The next one begins again at step 1 if its key isn't the
// recorded one. If it is, and the marker is there, it does step 5, as does a save. That also undoes
// as much of step 3 as was done.
part of folder

// ## Making room

// This needs no marker, since it takes nothing out of view, and a page comes back from either place
// in `earlier`. It goes before the marker so that, if `earlier` can't be read, the present key's
// next start doesn't have to read it too.
fn make_room(folder: io.Folder) {
  for name, claimants in receipts_of_unhidden_pages(folder) {
    if is_chart(folder, name) and not is_same_file(folder, name, in_earlier(name)) {
      hide_page(folder, in_earlier(name), claimants)
    }
  }
}

// Returns the receipts in `earlier` that have no page beside them, by their page's name.
fn receipts_of_unhidden_pages(folder: io.Folder) -> Map<Text, List<Hidden>> {
  files = Set.of(hidden_files(folder))
  var by_page = Map<Text, List<Hidden>>()
  for file in files {
    if file.kind is :receipt and not files.has(Hidden { ..file, kind: :page }) {
      by_page.get_or_insert(file.page_name(), []).push(file)
    }
  }

  by_page
}

// Moves the page beside its receipt, if it's intact. Two keys' receipts may be for the very same
// page, and then each gets a copy.
fn hide_page(folder: io.Folder, page: Str, claimants: [Hidden]) {
  var places = List<Text>()
  for claimant in claimants {
    receipt = intact_receipt(folder, claimant.owner, claimant.file(), page) else continue
    places.push(hidden_file(claimant.owner, receipt.chart.label, :page))
  }

  last = places.pop() else return
  for place in places { folder.copy_file(page, place) }
  folder.rename(page, last, durable: false)
}

// ## Putting charts away

// The marker is there from before anything leaves view until the owner's charts are all back.
fn begin_change(folder: io.Folder) { folder.save(change_marker, "") }

// Clears the folder for another key.
fn put_charts_away(folder: io.Folder) {
  charts = folder.list_names().filter(name => is_chart(folder, name))
  record = folder.read(owner_record) catch io.Error { reason: :missing, .. } { [] }
  former = Fingerprint.from_record(record)

  // The receipts go first, so a page that has moved is never without one.
  if not charts.is_empty() {
    folder.make_folders("earlier")  // If this is in the way, it's what the failure names.
    folder.make_folders(earlier_receipts)
    put_receipts_away(folder, former)
    folder.sync(earlier_receipts)
  }

  // What's left of a save that was killed has passengers' names too.
  for name in files_in(folder, "") {
    if file_trees.is_unfinished(name) { folder.remove(name, durable: false) }
  }

  folder.remove_tree(receipts)
  for name in charts {
    folder.rename(name, in_earlier(name), durable: false)
    folder.remove(name, durable: false)  // A rename does nothing if both names link to one file.
  }

  // These also cover the moves of a start that was killed before it got this far.
  folder.sync("earlier")
  folder.sync()
}

// Moves the receipts whose pages are intact.
fn put_receipts_away(folder: io.Folder, owner: Fingerprint) {
  for name in files_in(folder, receipts) {
    file = "{receipts}/{name}"
    receipt = intact_receipt(folder, owner, file) else continue
    folder.rename(file, hidden_file(owner, receipt.chart.label, :receipt), durable: false)
  }
}

// ## Bringing charts back

// The folder has to be this key's by now.
fn finish_change(folder: io.Folder, owner: Fingerprint) {
  // Only this key's receipts are used.
  claim before receipts_in_earlier(_, key) { key == owner }
  claim before bring_back(_, _, receipt) {
    last receipts_in_earlier returned found and any one in found { identical(one, receipt) }
  }

  // No receipt is removed, and nor is the marker, until every chart has been dealt with.
  claim before remove_leftovers(_, _) {
    last receipts_in_earlier returned found and every one in found {
      any bring_back(_, _, receipt) returned _ { identical(one, receipt) }
    }
  }

  claim if succeeds { remove_leftovers returned _ }
  claim never uses files except [files.read, io.Folder.sync, bring_back, remove_leftovers]

  folder.sync()  // The start that recorded the key may have been killed before its sync.
  for receipt in receipts_in_earlier(folder, owner) { bring_back(folder, owner, receipt) }
  remove_leftovers(folder, owner)
}

// The receipts that are left are for pages that were altered or deleted.
fn remove_leftovers(folder: io.Folder, owner: Fingerprint) {
  // The start that moved the others may have been killed before its syncs.
  folder.sync(receipts)
  folder.sync(earlier_receipts) catch io.Error { reason: :not_folder | :link, .. } {}

  for name in files_in(folder, earlier_receipts) {
    if is_named_for(name, owner) { folder.remove("{earlier_receipts}/{name}") }
  }

  folder.remove(change_marker)
}

fn bring_back(folder: io.Folder, owner: Fingerprint, receipt: Receipt) {
  // A page moves only if it's exactly the receipt's, under its own name, and replaces nothing.
  claim before io.Folder.rename_new(_, from, to, _, _) {
    to == page_name(receipt.chart.label) and was_just_found(from, receipt.chart)
  }

  // The page comes before its receipt, so no name that's in `earlier` has a copy outside it.
  claim before io.Folder.rename(_, from, _, _, _) {
    from == hidden_file(owner, receipt.chart.label, :receipt)
      and (io.Folder.rename_new returned _
        or was_just_found(page_name(receipt.chart.label), receipt.chart))
  }

  // A chart is passed over only for a page that isn't the receipt's.
  claim if succeeds {
    io.Folder.rename returned _ or last is_page_of returned false
  }

  claim before io.Folder.remove(_, file, _) {
    last is_same_file(_, file, page_name(receipt.chart.label)) returned true
  }

  claim never uses files except [
    files.read,
    io.Folder.rename_new,
    io.Folder.sync,
    io.Folder.remove,
    io.Folder.make_folders,
    io.Folder.rename,
  ]

  label = receipt.chart.label
  name = page_name(label)
  hidden = hidden_file(owner, label, :page)
  source = if is_page_of(folder, hidden, receipt.chart) { hidden } else { in_earlier(name) }
  if not is_chart(folder, name) {
    if not is_page_of(folder, source, receipt.chart) { return }
    folder.rename_new(source, name, durable: false)
  } else if not is_page_of(folder, name, receipt.chart) {
    return  // It may be a newer edition, from a handheld that was left running.
  }

  // A move that was cut short can leave the page with both names.
  folder.sync()
  if is_same_file(folder, source, name) { folder.remove(source, durable: false) }
  folder.sync("earlier")

  folder.make_folders(receipts)
  folder.rename(hidden_file(owner, label, :receipt), "{receipts}/{receipt.name()}")
}

spec fn was_just_found(file: Str, chart: Chart) -> Bool {
  last is_page_of(_, checked, wanted) returned true and checked == file and identical(wanted, chart)
}

// ## Looking at the files

fn receipts_in_earlier(folder: io.Folder, owner: Fingerprint) -> List<Receipt> {
  claim if succeeds {
    every receipt in result { was_read_for(owner, receipt) }
  }

  hidden_files(folder)
    .filter(hidden => hidden.owner == owner and hidden.kind is :receipt)
    .filter_map(hidden => read_receipt(folder, owner, hidden.file()))
}

fn hidden_files(folder: io.Folder) -> List<Hidden> {
  files_in(folder, earlier_receipts).filter_map(name => Hidden.from_name(name))
}

fn is_same_file(folder: io.Folder, first: Str, second: Str) -> Bool {
  folder.stat(first) is some(one) and folder.stat(second) is some(other) and one.is_same_file(other)
}

// Returns the names of the files in a subfolder. There are none unless it's really a folder.
fn files_in(folder: io.Folder, subfolder: Str) -> List<Text> {
  entries = folder.list(subfolder) catch io.Error { reason: :missing | :not_folder | :link, .. } {
    return []
  }

  entries.filter(entry => entry.stat.kind is :file).map(entry => entry.name)
}
