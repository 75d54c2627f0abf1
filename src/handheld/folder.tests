import file_details
import system { FakeDisk }
import /share/samples { chart_of }

with Fs, Disk, FileInfo, FileControl = FakeDisk.new()

fn key_of(byte: u8) -> Credential {
  Credential { id: List.filled(8, byte), secret: List.filled(32, byte) }
}

fn name_of(chart: Chart) -> Text { "{chart.label.trip}.{chart.label.station}.txt" }

test "any chart that can be saved is kept for its own key, and moved for another" (chart: Chart) {
  key = key_of(1)
  open("charts", key).save(chart)
  _ = open("charts", key)
  expect io.read_text("charts/{name_of(chart)}") == chart.page()

  other = key_of(2)
  _ = open("charts", each(other, Credential { ..key, secret: other.secret }))
  expect not io.exists("charts/{name_of(chart)}")
  expect io.read_text("charts/earlier/{name_of(chart)}") == chart.page()
}

const monday = chart_of(1, :final, [(7, "Monday Passenger")])

test "a chart that's already linked into earlier is still moved" {
  open("charts", key_of(1)).save(monday)
  io.make_folders("charts/earlier")
  file_details.make_hard_link("charts/T1.BIRCH.txt", "charts/earlier/T1.BIRCH.txt")
  _ = open("charts", key_of(2))
  expect not io.exists("charts/T1.BIRCH.txt")
  expect io.read_text("charts/earlier/T1.BIRCH.txt") == monday.page()
}

test "a symbolic link is neither moved nor moved into" {
  open("charts", key_of(1)).save(monday)
  file_details.make_symlink("T1.BIRCH.txt", "charts/my.next.txt")
  file_details.make_symlink(".", "charts/earlier")
  expect open("charts", key_of(2)) fails io.Error { reason: :link, .. }
  expect io.read_text("charts/T1.BIRCH.txt") == monday.page()

  io.remove("charts/earlier")
  _ = open("charts", key_of(2))
  expect io.list_names("charts") == [".key-fingerprint", "earlier", "my.next.txt"]
}
