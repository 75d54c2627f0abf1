import file_details
import sim
import system { FakeDisk }
import /share/samples { chart_of, provisional }

with Fs, Disk, FileInfo, FileControl = FakeDisk.new()

fn key_of(byte: u8) -> Credential {
  Credential { id: List.filled(8, byte), secret: List.filled(32, byte) }
}

fn name_of(chart: Chart) -> Text { "{chart.label.trip}.{chart.label.station}.txt" }

test "any chart that can be saved is kept for its own key, and moved for another" (chart: Chart) {
  key = key_of(1)
  open("charts", key).save(1, chart)
  expect open("charts", key).saved_charts() == Map.of_pairs([(u8(1), chart)])
  expect io.read_text("charts/{name_of(chart)}") == chart.page()

  other = key_of(2)
  _ = open("charts", each(other, Credential { ..key, secret: other.secret }))
  expect not io.exists("charts/{name_of(chart)}")
  expect io.read_text("charts/earlier/{name_of(chart)}") == chart.page()
}

// Folders that older handhelds wrote have these names, and this record.
test "a chart's files are named as they always were, in view, put away and hidden" {
  hex = codec.hex(sha256.sha256(List.filled(40, u8(1))))
  open("charts", key_of(1)).save(1, monday)
  expect io.read_text("charts/.key-fingerprint") == "{hex}\n"
  receipt = io.read("charts/.receipts/1.1")
  expect receipt[..32] == sha256.sha256(concat(["{hex}\n", receipt[32..]]))[..]

  open("charts", key_of(2)).save(1, tuesday)
  expect io.list_names("charts/earlier/.receipts") == ["{hex}.T1.BIRCH.receipt"]
  _ = open("charts", key_of(3))
  expect io.read_text("charts/earlier/.receipts/{hex}.T1.BIRCH.page") == monday.page()
}

const monday = chart_of(1, :final, [(7, "Monday Passenger")])

test "a chart that's already linked into earlier is still moved" {
  open("charts", key_of(1)).save(1, monday)
  io.make_folders("charts/earlier")
  file_details.make_hard_link("charts/T1.BIRCH.txt", "charts/earlier/T1.BIRCH.txt")
  _ = open("charts", key_of(2))
  expect not io.exists("charts/T1.BIRCH.txt")
  expect io.read_text("charts/earlier/T1.BIRCH.txt") == monday.page()
}

test "a symbolic link is neither moved nor moved into" {
  open("charts", key_of(1)).save(1, monday)
  file_details.make_symlink("T1.BIRCH.txt", "charts/my.next.txt")
  file_details.make_symlink(".", "charts/earlier")
  expect open("charts", key_of(2)) fails io.Error { reason: :link, .. }
  expect io.read_text("charts/T1.BIRCH.txt") == monday.page()

  io.remove("charts/earlier")
  _ = open("charts", key_of(2))
  expect io.list_names("charts") == [".key-fingerprint", "earlier", "my.next.txt"]
}

// ## Crashes and a failing disk

const mondays = [monday, chart_of(2, provisional, [(7, "Monday Guest")], station: "CEDAR")]
const tuesday = chart_of(1, :final, [(7, "Tuesday Passenger")])

fn save_mondays() {
  folder = open("charts", key_of(1))
  for i, chart in mondays { folder.save(u8(i + 1), chart) }
}

fn expect_mondays_in(folder: Path) {
  for chart in mondays {
    expect io.read_text("{folder}/{name_of(chart)}") == chart.page()
  }
}

// Returns true if Tuesday's chart was saved.
fn run_tuesday() -> Bool {
  open("charts", key_of(2)).save(1, tuesday) catch _ { return false }
  true
}

fn expect_next_start_to_finish(was_saved: Bool) {
  _ = open("charts", key_of(2))
  expect_mondays_in("charts/earlier")
  expect not io.exists("charts/T1.CEDAR.txt")
  if was_saved or io.exists("charts/T1.BIRCH.txt") {
    expect io.read_text("charts/T1.BIRCH.txt") == tuesday.page()
  }
}

test "after crashes or a failing disk, the next start finishes the move and no page is lost" {
  save_mondays()
  was_saved = simulate(() => sim.with_crashes(run_tuesday))
  Disk.restart(Sim.below(9))
  expect_next_start_to_finish(was_saved)
}

test "wherever the power fails, the next start finishes the move and no page is lost" {
  save_mondays()
  changes = each(0..=50)
  Disk.power_loss_after = changes
  was_saved = run_tuesday()
  if changes == 50 { expect was_saved }  // So no change was left out.
  Disk.restart(each(0..10))
  expect_next_start_to_finish(was_saved)
}

test "whatever fails, a start with the same key moves nothing" {
  save_mondays()
  simulate(() => sim.with_crashes(() => {
    _ = open("charts", key_of(1)) catch _ {}
  }))

  Disk.restart(Sim.below(9))
  _ = open("charts", key_of(1))
  expect_mondays_in("charts")
}

test "a start that can't read the folder's key, or what may be a chart, fails and moves nothing" {
  save_mondays()
  Fs.denied = [each("charts/.key-fingerprint", "charts/T1.CEDAR.txt")]
  expect open("charts", key_of(2)) fails io.Error { reason: :denied, .. }
  Fs.denied = []
  _ = open("charts", key_of(1))
  expect_mondays_in("charts")
}

// ## Receipts

fn saved_for(key: u8) -> List<Chart> { open("charts", key_of(key)).saved_charts().values() }

const editions = [
  chart_of(1, provisional, [(7, "Asha")]),
  chart_of(2, provisional, [(7, "Ben")]),
  chart_of(3, :final, [(7, "Chen")]),
]

fn expect_the_shown_edition_to_be_kept() {
  page = io.read_text("charts/T1.BIRCH.txt")
  expect saved_for(1).map(chart => chart.page()) == [page]
}

test "wherever the power fails in a save, the edition on the page is carried on with" {
  open("charts", key_of(1)).save(1, editions[0])
  for edition in editions[1..] {
    folder = open("charts", key_of(1))
    changes = each(0..=20)
    Disk.power_loss_after = changes
    _ = folder.save(1, edition) catch _ {
      expect changes < 20  // So no change was left out.
    }

    Disk.restart(each(0..3))
    expect_the_shown_edition_to_be_kept()
  }
}

test "after crashes or a failing disk, the edition on the page is carried on with" {
  open("charts", key_of(1)).save(1, editions[0])
  simulate(() => sim.with_crashes(() => {
    _ = open("charts", key_of(1)).save(1, editions[1]) catch _ {}
  }))

  Disk.restart(Sim.below(9))
  expect_the_shown_edition_to_be_kept()
}

test "a stop keeps one receipt, and takes no other stop's away" {
  folder = open("charts", key_of(1))
  folder.save(11, mondays[1])
  for edition in editions { folder.save(1, edition) }
  expect io.list_names("charts/.receipts") == ["1.3", "11.2"]
}

test "a chart with a damaged receipt is missing, and the others aren't" {
  save_mondays()
  var saved = io.read("charts/.receipts/1.1")
  at = each(0..saved.size)
  if each(true, false) { saved[at] ^= 1 } else { saved.truncate(at) }
  io.save("charts/.receipts/1.1", saved)
  expect saved_for(1) == [mondays[1]]
}

test "a chart whose page can't be read, or is now a folder or a link, is missing" {
  save_mondays()
  match each(1..=3) {
    1 => Fs.denied = ["charts/T1.BIRCH.txt"]
    2 => {
      io.remove("charts/T1.BIRCH.txt")
      io.make_folders("charts/T1.BIRCH.txt")
    }
    else => {
      io.rename("charts/T1.BIRCH.txt", "charts/mine.txt")
      file_details.make_symlink("mine.txt", "charts/T1.BIRCH.txt")
    }
  }

  expect saved_for(1) == [mondays[1]]
}

test "a page that was saved before there were receipts stays, and counts as missing" {
  save_mondays()
  io.remove_tree("charts/.receipts")
  expect saved_for(1).is_empty()
  expect_mondays_in("charts")
}

test "another key's page and receipt count for nothing, even if they're put back" {
  save_mondays()
  receipt = io.read("charts/.receipts/1.1")
  _ = open("charts", key_of(2))
  expect not io.exists("charts/.receipts")

  io.make_folders("charts/.receipts")
  io.save("charts/.receipts/1.1", receipt)
  io.save("charts/T1.BIRCH.txt", monday.page())
  expect saved_for(2).is_empty()
}

// ## Earlier

fn count_files_naming(passenger: Str) -> Int {
  Fs.files.count((_, contents) => contents.contains(passenger))
}

test "a page's receipt goes into earlier with it, and is deleted with earlier" {
  save_mondays()
  _ = open("charts", key_of(2))
  expect count_files_naming("Monday Passenger") == 2
  io.remove_tree("charts/earlier")
  expect count_files_naming("Monday") == 0
}

test "a page whose name is taken in earlier is kept there once, with its receipt" {
  save_mondays()
  expect run_tuesday()
  _ = open("charts", key_of(3))
  expect io.read_text("charts/earlier/T1.BIRCH.txt") == tuesday.page()
  expect count_files_naming("Monday Passenger") == 2
  expect count_files_naming("Monday Guest") == 2 and count_files_naming("Tuesday") == 2
}

test "a page that was altered or deleted has no receipt in earlier" {
  save_mondays()
  if each(true, false) {
    io.save("charts/T1.BIRCH.txt", monday.page().replace("Passenger", "Passengar"))
  } else {
    io.remove("charts/T1.BIRCH.txt")
  }

  _ = open("charts", key_of(2))
  expect count_files_naming("Monday Passenger") == 0
}

test "two keys that saved the very same page each keep it" {
  for key in [u8(1), 2] { open("charts", key_of(key)).save(1, monday) }
  for key in [u8(1), 2, 1] {
    expect saved_for(key) == [monday]
    expect io.read_text("charts/earlier/T1.BIRCH.txt") == monday.page()
  }
}

test "deleting one key's page from earlier doesn't cost another key the very same page" {
  owner: u8 = each(1, 2)
  for key in [3 - owner, owner] { open("charts", key_of(key)).save(1, monday) }
  io.remove("charts/earlier/T1.BIRCH.txt")
  open("charts", key_of(3)).save(1, tuesday)
  _ = open("charts", key_of(4))
  expect saved_for(owner) == [monday]
}

test "a page that has replaced a key's own in earlier doesn't come back as that key's" {
  save_mondays()
  expect run_tuesday()
  io.remove("charts/earlier/T1.BIRCH.txt")
  _ = open("charts", key_of(3))
  expect saved_for(1) == [mondays[1]]
  expect not io.exists("charts/T1.BIRCH.txt")
  expect saved_for(2) == [tuesday]
}

// ## A mistyped key, and starts that are cut short

// Key 1 is the right one. Sunday's key has had the folder before, and its page has a name that
// Monday's has too.
const sundays_key: u8 = 7
const new_key: u8 = 8

fn save_sunday_and_monday() {
  open("charts", key_of(sundays_key)).save(1, chart_of(1, :final, [(7, "Sunday Passenger")]))
  save_mondays()
}

// Returns true if the start succeeded.
fn start_with(key: u8) -> Bool {
  _ = open("charts", key_of(key)) catch _ { return false }
  true
}

// Returns the disk as a kill would leave it, with one choice for each change that the start makes.
fn killed_during_start(key: u8) -> FakeDisk {
  changes = each(0..=60)
  before = Disk.changes_tried
  Disk.snapshot_at = changes
  expect start_with(key)
  expect Disk.changes_tried - before <= 60  // So no change was left out.
  Disk.at_snapshot()
}

// Returns the key of the start to cut short. It's a wrong one, or the right one after that.
fn key_to_interrupt() -> u8 {
  wrong = each(new_key, sundays_key)
  if each(true, false) { return wrong }
  expect start_with(wrong)
  1
}

fn expect_mondays_to_come_back() {
  expect saved_for(1) == mondays
  expect_mondays_in("charts")
  expect count_files_naming("Monday") == 4  // Each has its page and its receipt, and no other copy.
}

test "wherever the power fails in either start, the right key then has every chart" {
  save_sunday_and_monday()
  key = key_to_interrupt()
  changes = each(0..=60)
  Disk.power_loss_after = changes
  has_started = start_with(key)
  if changes == 60 { expect has_started }  // So no change was left out.
  Disk.restart(each(0..10))
  expect_mondays_to_come_back()
}

test "after crashes or a failing disk in both starts, the right key has every chart" {
  save_sunday_and_monday()
  wrong = each(new_key, sundays_key)
  simulate(() => {
    for key in [wrong, 1] { _ = sim.with_crashes(() => start_with(key)) }
  })

  Disk.restart(Sim.below(9))
  expect_mondays_to_come_back()
}

test "a start that finishes a killed one's job isn't undone by a power failure" {
  save_sunday_and_monday()
  with Fs, Disk, FileInfo, FileControl = killed_during_start(key_to_interrupt()) {
    expect start_with(1)
    Disk.restart(each(0..4))
    expect_mondays_to_come_back()
  }
}

test "a wrong key that follows a killed start shows none of the charts, and loses none" {
  save_mondays()
  if each(true, false) { expect start_with(new_key) }
  with Fs, Disk, FileInfo, FileControl = killed_during_start(each(new_key, 1)) {
    expect saved_for(each(new_key, 9)).is_empty()
    Disk.restart(each(0..2))
    expect io.list_names("charts").all(name => not name.ends_with(".txt"))
    expect_mondays_to_come_back()
  }
}

test "wherever a start is killed, deleting earlier leaves only the names on the pages in view" {
  save_sunday_and_monday()
  with Fs, Disk, FileInfo, FileControl = killed_during_start(key_to_interrupt()) {
    io.remove_tree("charts/earlier")
    pages = io.list_names("charts").filter(name => name.ends_with(".txt"))
    for passenger in ["Sunday Passenger", "Monday Passenger", "Monday Guest"] {
      is_in_view = pages.any(name => io.read_text("charts/{name}").contains(passenger))
      expect is_in_view or count_files_naming(passenger) == 0
    }
  }
}

test "a start that can't move a chart away costs the present key none" {
  save_mondays()
  match each(1..=5) {
    1 => io.make_folders("charts/earlier/T1.CEDAR.txt")
    2 => io.save("charts/earlier", "in the way")
    3 => file_details.make_symlink(".", "charts/earlier")
    4 => Fs.denied = ["charts/earlier", "charts/earlier/.receipts"]
    else => Fs.denied = ["charts/.receipts/2.2"]
  }

  expect not start_with(new_key)
  Fs.denied.retain(path => path.starts_with("charts/earlier"))  // The others are still in the way.
  expect_mondays_to_come_back()
}

test "a page that can't be read in earlier stops the start, and comes back once it can be" {
  save_mondays()
  expect start_with(new_key)
  Fs.denied = ["charts/earlier/T1.CEDAR.txt"]
  expect open("charts", key_of(1)) fails io.Error { reason: :denied, .. }
  Fs.denied = []
  expect_mondays_to_come_back()
}

test "a chart doesn't come back over the conductor's own file" {
  save_mondays()
  expect start_with(new_key)
  io.save("charts/T1.BIRCH.txt", "milk")
  expect open("charts", key_of(1)) fails io.Error { reason: :exists, .. }
  expect io.read_text("charts/T1.BIRCH.txt") == "milk"
  io.remove("charts/T1.BIRCH.txt")
  expect_mondays_to_come_back()
}

test "pages that the conductor moved back by hand are carried on with" {
  save_mondays()
  expect start_with(new_key)
  for chart in mondays {
    io.rename("charts/earlier/{name_of(chart)}", "charts/{name_of(chart)}")
  }

  if each(true, false) { expect start_with(9) }
  expect_mondays_to_come_back()
}

test "a chart doesn't come back over a newer edition, from a handheld that was left running" {
  left_running = open("charts", key_of(1))
  left_running.save(1, editions[0])
  left_running.save(2, mondays[1])
  io.make_folders("charts/earlier/T1.CEDAR.txt")
  expect not start_with(new_key) and not io.exists("charts/T1.BIRCH.txt")
  left_running.save(1, editions[1])
  expect saved_for(1) == [editions[1], mondays[1]]
}

test "a start with the present key takes nothing from earlier" {
  save_mondays()
  expect start_with(new_key)
  io.save("charts/earlier/T1.BIRCH.txt", "altered")
  expect saved_for(1) == [mondays[1]]
  io.save("charts/earlier/T1.BIRCH.txt", monday.page())
  if each(true, false) { Fs.denied = ["charts/earlier", "charts/earlier/.receipts"] }
  expect saved_for(1) == [mondays[1]]
}

test "a save that was killed leaves no names outside earlier, once another key has the folder" {
  folder = open("charts", key_of(1))
  Disk.snapshot_at = each(0..=20)
  folder.save(1, monday)
  with Fs, Disk, FileInfo, FileControl = Disk.at_snapshot() {
    expect start_with(new_key)
    io.remove_tree("charts/earlier")
    expect count_files_naming("Monday") == 0
  }
}

// ## Several handhelds with one key

test "a higher edition that can't be read isn't replaced, but one that was altered or deleted is" {
  folder = open("charts", key_of(1))
  folder.save(1, editions[2])
  Fs.denied = [each("charts/T1.BIRCH.txt", "charts/.receipts/1.3")]
  expect folder.save(1, editions[0]) fails io.Error { reason: :denied, .. }
  Fs.denied = []
  expect saved_for(1) == [editions[2]]

  if each(true, false) {
    io.save("charts/T1.BIRCH.txt", "")
  } else {
    io.remove("charts/T1.BIRCH.txt")
  }

  expect folder.save(1, editions[0])
  expect saved_for(1) == [editions[0]]
}

// Returns the disk as it's left by a start that's killed after that many changes, if it makes them.
fn after_start(take disk: FakeDisk, key: u8, changes: Changes) -> FakeDisk {
  with Fs, Disk, FileInfo, FileControl = edit disk {
    Disk.snapshot_at = changes
    expect start_with(key)
    Disk.at_snapshot()
  }
}

type Changes = Int where 0 <= it <= 40
type EditionIndex = Int where 0 <= it <= 2

// One handheld's save, which may follow another's start with the right key or a wrong one.
data Save { start: (Bool, Changes)?, edition: EditionIndex }

test "whichever handheld saves what, and in any order, the page has the highest edition" (
  saves: [Save; 4],
) {
  var disk = FakeDisk.new(), highest = 0
  running = with Fs, Disk, FileInfo, FileControl = edit disk { open("charts", key_of(1)) }
  for save in saves {
    if save.start is some((is_right, changes)) {
      disk = after_start(disk, if is_right { 1 } else { new_key }, changes)
    }

    with Fs, Disk, FileInfo, FileControl = edit disk {
      running.save(1, editions[save.edition]) catch Taken {
        open("charts", key_of(1)).save(1, editions[save.edition])
      }

      highest = max(highest, save.edition)
      expect io.read_text("charts/T1.BIRCH.txt") == editions[highest].page()
    }
  }

  with Fs, Disk, FileInfo, FileControl = edit disk { expect saved_for(1) == [editions[highest]] }
}

// ## Any run of keys

type KeyNumber = u8 where 1 <= it <= 4
type StopNumber = u8 where 1 <= it <= 2

type Start =
  | finished(KeyNumber, fetched: (StopNumber, EditionIndex)?)
  | killed(KeyNumber, Changes, is_power_cut: Bool)

// Keys 1 and 2 are for one day, so their pages can be alike. Each of the others has its own day.
fn day_of(key: KeyNumber) -> Text { "Day {max(key, 2)}" }

test "whatever starts come between, each key has all of its charts back" (starts: [Start; 6]) {
  var disk = FakeDisk.new(), charts = List.filled(5, Map<u8, Chart>())
  first = List.filled_by(3, i => Start.finished(KeyNumber(i + 1), (1, 0)))
  last = List.filled_by(4, i => Start.finished(KeyNumber(4 - i), none))
  for start in first + starts + last {
    match start {
      :killed(key, changes, is_power_cut) => {
        disk = after_start(disk, key, changes)
        if is_power_cut { disk.restart(changes) }
      }
      :finished(key, fetched) => with Fs, Disk, FileInfo, FileControl = edit disk {
        folder = open("charts", key_of(key))
        expect folder.saved_charts() == charts[key]
        expect io.list_names("charts").count(name => name.ends_with(".txt")) == charts[key].size
        if fetched is some((stop, index)) {
          chart = chart_of(Edition(index + 1), provisional, [(7, day_of(key))], "S{stop}")
          if folder.save(stop, chart) { charts[key][stop] = chart }
        }
      }
    }
  }

  with Fs, Disk, FileInfo, FileControl = edit disk {
    io.remove_tree("charts/earlier")
    expect count_files_naming("Day 3") == 0 and count_files_naming("Day 4") == 0
  }
}
