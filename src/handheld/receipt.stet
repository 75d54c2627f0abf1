// A page doesn't have all that a report or a correction needs, so each has a receipt that does. A
// page is intact if it's exactly the one that its receipt's chart makes.
part of folder

data Receipt { stop: u8, chart: Chart }
Receipt is Bytes { is_saved = true }

const checksum_size = 32

// With the key's fingerprint in it, no other key's receipt passes.
fn checksum(owner: Fingerprint, contents: [u8]) -> List<u8> {
  copy sha256.sha256(concat([owner.record(), contents]))[..]
}

// ## Writing

fn Folder.add_receipt(self, receipt: Receipt) {
  claim before io.Folder.open_to_edit(opened) { opened == @path }
  claim never uses files except [io.Folder.open_to_edit, io.Folder.make_folders, io.Folder.save]

  folder = io.Folder.open_to_edit(@path)
  contents = bytes.encode(receipt)
  folder.make_folders(receipts)
  folder.save("{receipts}/{receipt.name()}", checksum(@owner, contents) + contents)
}

// Removes those of the same stop's other editions.
fn Folder.remove_other_receipts(self, kept: Receipt) {
  folder = io.Folder.open_to_edit(@path).subfolder(receipts)
  for name in folder.list_names() {
    if is_receipt_of(name, kept.stop) and name != kept.name() {
      folder.remove(name, durable: false)
    }
  }
}

// ## Reading

// Returns none if the receipt is damaged or another key's.
fn read_receipt(folder: io.Folder, owner: Fingerprint, file: Str) -> Receipt? {
  saved = folder.read(file)
  if saved.size < checksum_size { return none }
  contents = saved[checksum_size..]
  if saved[..checksum_size] != checksum(owner, contents) { return none }
  bytes.try_decode<Receipt>(contents)
}

// Returns the receipt only if its page is intact too. That's the page in view, unless another is
// named. It fails if either can't be read, since the caller may be about to replace or drop them.
fn intact_receipt(folder: io.Folder, owner: Fingerprint, file: Str, page: Str? = none) -> Receipt? {
  receipt = try read_receipt(folder, owner, file)
  is_intact = is_page_of(folder, page else page_name(receipt.chart.label), receipt.chart)
  if is_intact { receipt } else { none }
}

// A file that can't be read is a failure, since it may be intact. A link or a folder is no page.
fn is_page_of(folder: io.Folder, file: Str, chart: Chart) -> Bool {
  claim if succeeds {
    result == any io.Folder.read(_, name, _) returned page {
      name == file and page == chart.page().bytes
    }
  }

  folder.stat(file)?.kind is some(:file) and folder.read(file) == chart.page().bytes
}

// Like `intact_receipt`, but for a start that only has to know what to fetch. It reads whatever has
// the page's name, so a link or a folder there is a failure too, whose reason can be logged.
fn Folder.receipt_to_resume(self, folder: io.Folder, name: Str) -> Receipt? {
  claim if succeeds and result is some(receipt) {
    last io.Folder.read(_, file, _) returned page
      and file == page_name(receipt.chart.label)
      and page == receipt.chart.page().bytes
  }

  claim if succeeds and result is some(receipt) { was_read_for(@owner, receipt) }

  receipt = try read_receipt(folder, @owner, "{receipts}/{name}")
  page = folder.read(page_name(receipt.chart.label))
  if page == receipt.chart.page().bytes { receipt } else { none }
}

// Whether a file that was read holds this receipt, with that key's checksum.
spec fn was_read_for(owner: Fingerprint, receipt: Receipt) -> Bool {
  any io.Folder.read(_, _, _) returned saved {
    saved.size >= checksum_size
      and saved[..checksum_size] == checksum(owner, saved[checksum_size..])
      and identical(bytes.try_decode<Receipt>(saved[checksum_size..]), some(receipt))
  }
}
