import file_details
import sim
import system { FakeDisk }
import /share/samples { chart_of, provisional }

with Fs, Disk, FileInfo, FileControl = FakeDisk.new()

fn key_of(byte: u8) -> Credential {
  Credential { id: List.filled(8, byte), secret: List.filled(32, byte) }
}

fn name_of(chart: Chart) -> Text { "{chart.label.trip}.{chart.label.station}.txt" }

test "any chart that can be saved is kept for its own key, and moved for another" (chart: Chart) {
  key = key_of(1)
  open("charts", key).save(chart)
  _ = open("charts", key)
  expect io.read_text("charts/{name_of(chart)}") == chart.page()

  other = key_of(2)
  _ = open("charts", each(other, Credential { ..key, secret: other.secret }))
  expect not io.exists("charts/{name_of(chart)}")
  expect io.read_text("charts/earlier/{name_of(chart)}") == chart.page()
}

const monday = chart_of(1, :final, [(7, "Monday Passenger")])

test "a chart that's already linked into earlier is still moved" {
  open("charts", key_of(1)).save(monday)
  io.make_folders("charts/earlier")
  file_details.make_hard_link("charts/T1.BIRCH.txt", "charts/earlier/T1.BIRCH.txt")
  _ = open("charts", key_of(2))
  expect not io.exists("charts/T1.BIRCH.txt")
  expect io.read_text("charts/earlier/T1.BIRCH.txt") == monday.page()
}

test "a symbolic link is neither moved nor moved into" {
  open("charts", key_of(1)).save(monday)
  file_details.make_symlink("T1.BIRCH.txt", "charts/my.next.txt")
  file_details.make_symlink(".", "charts/earlier")
  expect open("charts", key_of(2)) fails io.Error { reason: :link, .. }
  expect io.read_text("charts/T1.BIRCH.txt") == monday.page()

  io.remove("charts/earlier")
  _ = open("charts", key_of(2))
  expect io.list_names("charts") == [".key-fingerprint", "earlier", "my.next.txt"]
}

// ## Crashes and a failing disk

const mondays = [monday, chart_of(2, provisional, [(7, "Monday Guest")], station: "CEDAR")]
const tuesday = chart_of(1, :final, [(7, "Tuesday Passenger")])

fn save_mondays() {
  folder = open("charts", key_of(1))
  for chart in mondays { folder.save(chart) }
}

fn expect_mondays_in(folder: Path) {
  for chart in mondays {
    expect io.read_text("{folder}/{name_of(chart)}") == chart.page()
  }
}

// Returns true if Tuesday's chart was saved.
fn run_tuesday() -> Bool {
  open("charts", key_of(2)).save(tuesday) catch _ { return false }
  true
}

fn expect_next_start_to_finish(was_saved: Bool) {
  _ = open("charts", key_of(2))
  expect_mondays_in("charts/earlier")
  expect not io.exists("charts/T1.CEDAR.txt")
  if was_saved or io.exists("charts/T1.BIRCH.txt") {
    expect io.read_text("charts/T1.BIRCH.txt") == tuesday.page()
  }
}

test "after crashes or a failing disk, the next start finishes the move and no page is lost" {
  save_mondays()
  was_saved = simulate(() => sim.with_crashes(run_tuesday))
  Disk.restart(Sim.below(9))
  expect_next_start_to_finish(was_saved)
}

test "wherever the power fails, the next start finishes the move and no page is lost" {
  save_mondays()
  changes = each(0..=30)
  Disk.power_loss_after = changes
  was_saved = run_tuesday()
  if changes == 30 { expect was_saved }  // So no change was left out.
  Disk.restart(each(0..10))
  expect_next_start_to_finish(was_saved)
}

test "whatever fails, a start with the same key moves nothing" {
  save_mondays()
  simulate(() => sim.with_crashes(() => {
    _ = open("charts", key_of(1)) catch _ {}
  }))

  Disk.restart(Sim.below(9))
  _ = open("charts", key_of(1))
  expect_mondays_in("charts")
}

test "a start that can't read the folder's key, or what may be a chart, fails and moves nothing" {
  save_mondays()
  Fs.denied = [each("charts/.key-fingerprint", "charts/T1.CEDAR.txt")]
  expect open("charts", key_of(2)) fails io.Error { reason: :denied, .. }
  Fs.denied = []
  _ = open("charts", key_of(1))
  expect_mondays_in("charts")
}
