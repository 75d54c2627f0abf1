// The real handheld, when a save fails or another handheld is using its folder.
import io
import sim
import server/scenarios { becomes_true, consistently, heal_network, host, partition, wait }
import /share/transfer { round_time }
import ./commands { chart_command, sample_trip, trip_command }
import ./scene {
  expect_files, expected_page, new_key, office, page_of, switch_on, visible_files, with_server,
}

with scenarios

// ## A save that fails

test "a handheld that can't save a chart names its path, and says nothing of positions" {
  with_server(() => {
    expect office(sample_trip) == "OK"
    host("train").run_function(() => io.make_folders("charts/T1.BIRCH.txt"))
    handheld = switch_on(new_key("ann"))
    handheld.type_text("1.25\n")
    expect office(chart_command(1, none, ["Asha"])) == "OK"
    expect handheld.wait_for_exit(10s) == 1
    expect handheld.stderr().contains("charts/T1.BIRCH.txt")
    expect not handheld.stderr().contains("position")
  })
}

type Obstacle = folder | denied | full_disk | another_key
type Input = silent | flowing | half_a_line | closed

test "whatever stops a save, and whatever the input is doing, the real reason is all that's logged" {
  with_server(() => {
    expect office(sample_trip) == "OK"
    handheld = switch_on(new_key("ann"))
    wait(5s)

    reason = match each(Obstacle.all) {
      :folder => {
        host("train").run_function(() => io.make_folders("charts/T1.BIRCH.txt"))
        "it's a folder"
      }
      :denied => {
        host("train").edit_disk(disk => disk.denied = ["charts/T1.BIRCH.txt"])
        "access is denied"
      }
      :full_disk => {
        host("train").set_disk_fault(:full)
        "the disk is full"
      }
      :another_key => {
        host("train").write_file("charts/.key-fingerprint", "another")
        "the folder of charts no longer belongs to this key"
      }
    }

    match each(Input.all) {
      :silent => {}
      :flowing => handheld.type_text("1.25\n1.3\n")
      :half_a_line => handheld.type_text("1.25\n-")
      :closed => handheld.close_input()
    }

    expect office(chart_command(1, none, ["Asha"])) == "OK"
    expect handheld.wait_for_exit(10s) == 1
    expect handheld.stderr().lines() is [only] and only.contains(reason)
  })
}

// ## Two handhelds on one folder

test "a handheld that was left running adds no chart to a folder that another key has taken" {
  with_server(() => {
    for command in [sample_trip, trip_command("T2")] { expect office(command) == "OK" }
    left_running = switch_on(new_key("ann"))
    wait(10s)
    _ = switch_on(new_key("ann", trip: "T2"))
    wait(10s)

    expect office(chart_command(1, none, ["Monday Passenger"])) == "OK"
    wait(10s)
    expect_files([])
    expect left_running.exit_code() == 1
    expect left_running.stderr().contains("the folder of charts no longer belongs to this key")
  })
}

test "wherever one handheld is in its work when another starts, their charts are never mixed" {
  with_server(() => {
    for trip in ["T1", "T2"] {
      expect office(trip_command(trip)) == "OK"
      expect office(chart_command(1, none, ["Asha"], trip: trip)) == "OK"
    }

    keys = [new_key("ann"), new_key("ann", trip: "T2")]
    operation = each(1..=120)
    (_, second) = sim.pause_at_file_operation(
      operation,
      1m,
      () => {
        _ = switch_on(keys[0])
        wait(10s)
      },
      _ => {
        _ = switch_on(keys[1])
        wait(10s)
      },
    )

    if operation == 120 { expect second is none }  // So no operation was left out.
    wait(10s)
    expect visible_files().count((name, _) => not name.starts_with("earlier/")) == 1
  })
}

test "a handheld that was left running doesn't put its provisional chart over the final" {
  crowd: List<Text> = List.filled(600, "A passenger's name")
  with_server(() => {
    for command in [sample_trip, chart_command(1, "09:05", crowd)] {
      expect office(command) == "OK"
    }

    key = new_key("ann")
    first = switch_on(key)
    wait(5s)
    expect office(chart_command(2, none, crowd[..100])) == "OK"
    second = switch_on(key)
    final = expected_page("BIRCH", 2, true, crowd[..100])
    expect becomes_true(30s, () => page_of("BIRCH") == final)

    signal_left = round_time * each(0..=15)
    expect consistently(signal_left, () => page_of("BIRCH") == final)
    partition([host("train")])
    expect consistently(30s - signal_left, () => page_of("BIRCH") == final)
    expect second.exit_code() is none and not first.stdout().contains("PROVISIONAL")

    for handheld in [first, second] { handheld.signal(:kill) }
    third = switch_on(key)
    heal_network()
    wait(10s)
    expect third.stdout() == "" and page_of("BIRCH") == final
    expect office("status T1").contains(`"state":"ready","has":{"final":2}`)
  })
}
