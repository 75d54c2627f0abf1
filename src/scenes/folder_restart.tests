// The real handheld, started again on the charts that it has saved.
import io
import server/scenarios { host, wait }
import /share/transfer { round_time }
import ./commands { ash, birch, chart_command, sample_trip, trip_with_halts }
import ./scene {
  expected_heading, expected_page, fetch, new_key, office, page_file, page_of, with_server,
}

with scenarios

// These take three bursts.
const crowd: List<Text> = List.filled(300, "A passenger's name")

fn delete_page(station: Str) {
  host("train").run_function(() => io.remove("charts/T1.{station}.txt"))
}

test "a restarted handheld fetches only the chart that it doesn't have" {
  with_server(() => {
    expect office(trip_with_halts(5)) == "OK"
    for i in 1..=5 { expect office(chart_command(1, none, crowd, "H{i}")) == "OK" }
    key = new_key("ann")
    fetch(key, bursts: 15).signal(:kill)

    expect office(chart_command(1, none, crowd)) == "OK"
    expect fetch(key, bursts: 3).stdout() == expected_heading("BIRCH", 1, is_final: true)
    for station in ["H1", "H2", "H3", "H4", "H5", "BIRCH"] {
      expect page_of(station) == expected_page(station, 1, true, crowd)
    }

    wait(round_time)
    expect office("status T1").count(`"state":"ready"`) == 6
  })
}

type Mishap = line_removed | page_deleted | new_key

test "a saved chart is corrected, unless its page was altered or deleted or the key is new" {
  with_server(() => {
    for command in [sample_trip, chart_command(1, "09:05", crowd)] {
      expect office(command) == "OK"
    }

    var key = new_key("ann")
    fetch(key, bursts: 3).signal(:kill)
    first = expected_page("BIRCH", 1, false, crowd)
    expect page_of("BIRCH") == first

    mishap: Mishap? = each(none, :line_removed, :page_deleted, :new_key)
    match mishap {
      none => {}
      some(:line_removed) =>
        host("train").write_file(page_file("BIRCH"), first.replace("A 7\t{crowd[6]}\tto ELM\n", ""))
      some(:page_deleted) => delete_page("BIRCH")
      some(:new_key) => key = new_key("ann")
    }

    passengers: List<Text> = ["Ben"] + crowd[1..]
    expect office(chart_command(2, none, passengers)) == "OK"
    _ = fetch(key, bursts: 1)
    last = expected_page("BIRCH", 2, true, passengers)
    expect (page_of("BIRCH") == last) == (mishap is none)
    expect office("status T1").contains(`"has":{"provisional":1}`) == (mishap is none)
    wait(round_time * 2)
    expect page_of("BIRCH") == last
  })
}

// ## Any history of restarts

type Station = ash | birch

// What happens while the handheld is off.
type Event =
  | published(Station)
  | deleted(Station)
  | altered(Station, Alteration)
  | key_replaced
  | power_failed

type Alteration = emptied | cut_short | renamed | relabeled | added_to

fn Alteration.of(self, page: Str) -> Text {
  match self {
    :emptied => ""
    :cut_short => copy page[..page.size - 1]
    :renamed => page.replace("Asha", "Isha")
    :relabeled => page.replace("PROVISIONAL", "FINAL")
    :added_to => "{page}A 99\tZed\tto ELM\n"
  }
}

type Events = List<Event> where it.size <= 4
type Pauses = List<Events> where it.size <= 5

// Each edition changes one seat, so it comes as a correction if the handheld has an older one.
fn passengers_of(edition: Int) -> List<Text> { List.filled(30, "Asha") + ["Guest {edition}"] }

test "a restarted handheld has just the editions whose pages are as its key left them" (
  pauses: Pauses,
) {
  with_server(() => {
    expect office(sample_trip) == "OK"
    var key = new_key("ann"), newest = Map<Text, Int>(), intact = Map<Text, Int>()
    first: Events = [:published(:ash), :published(:birch)]
    for events in [first] + pauses {
      for event in events {
        match event {
          :published(at) => {
            station = at.name.upper_ascii()
            newest[station] = (newest.get(station) else 0) + 1
            passengers = passengers_of(newest[station])
            expect office(chart_command(newest[station], "09:05", passengers, station)) == "OK"
          }
          :deleted(at) => {
            delete_page(at.name.upper_ascii())
            _ = intact.swap_remove(at.name.upper_ascii())
          }
          :altered(at, alteration) => {
            station = at.name.upper_ascii()
            if intact.swap_remove(station) is not none and page_of(station) is some(page) {
              host("train").write_file(page_file(station), alteration.of(page))
            }
          }
          :key_replaced => {
            key = new_key("ann")
            intact.clear()
          }
          :power_failed => {
            host("train").power_loss()
            host("train").start()
          }
        }
      }

      handheld = fetch(key, bursts: 1)
      status = office("status T1")
      wait(round_time)
      handheld.signal(:kill)
      for station, edition in newest {
        held = intact.get(station)
        shown = if held is some(number) {
          state = if number == edition { "ready" } else { "correcting" }
          "\"{state}\",\"has\":\{\"provisional\":{number}}"
        } else {
          `"sending"`
        }

        expect status.contains("\{\"station\":\"{station}\",\"state\":{shown}}")
        expect handheld.stdout().count(station) == if held == edition { 0 } else { 1 }
        expect page_of(station) == expected_page(station, edition, false, passengers_of(edition))
      }

      intact = copy newest
    }
  })
}
