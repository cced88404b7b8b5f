// What the server still accepts when its memory or its disk is full.
import runtime
import server/scenarios { set_disk_fault }
import ../main { ask, send_all, with_transects }
import ../model { Model }
import ./against_the_model { submit }

with scenarios

type Shortage = memory | disk

fn run_short(shortage: Shortage) {
  match shortage {
    :memory => runtime.simulate_memory_shortage(true)
    :disk => set_disk_fault(:full)
  }
}

test "a full server confirms a repeat, and nothing that differs from what it has" {
  with_transects(() => {
    send_all("ann", ["CROSS s 2020-01-01 a 50 0", "CROSS bad 2020-01-01 a 50 0"])
    send_all("cora", ["REDATE ann/s 2021-01-01", "RETRACT ann/bad"])
    run_short(each(Shortage.all))
    expect ask("cora", "TRANSECT a 0 0 100 0") == "OK"
    expect ask("ann", "CROSS s 2020-01-01 a 50 0") == "OK 5000"
    expect ask("ann", "CROSS s 2021-01-01 a 50.004 1") == "OK 5000"

    expect ask("ann", "TRANSECT a 0 0 100 0") == "ERR forbidden"
    expect ask("cora", "TRANSECT a 0 0 0 100") == "ERR full"
    expect ask("cora", "TRANSECT c 0 0 100 0") == "ERR full"
    expect ask("bo", "CROSS s 2021-01-01 a 50 0") == "ERR full"
    for rest in ["s 2019-01-01 a 50 0", "s 2021-01-01 a 51 0", "s 2021-01-01 b 50 50"] {
      expect ask("ann", "CROSS {rest}") == "ERR full"
    }

    expect ask("ann", "CROSS bad 2020-01-01 a 50 0") == "ERR full"

    // A crossing that an older version accepted from this far off gets the same, and still counts.
    expect ask("ann", "CROSS s 2021-01-01 a 50 30") == "ERR off_line 3000"
    expect ask("rita", "RATES") == "OK 2\nRATE a 1 - -\nRATE b 0 - -"
  })
}

test "a full server accepts just the crossings that already count, whatever came before" (
  script: [model.Request; 8],
) {
  with_transects(() => {
    var expected = Model {}
    for request in script { expect submit(request) == expected.reply(request) }

    run_short(each(Shortage.all))
    for request in script.filter(each => each.line().starts_with("CROSS")) {
      var with_room = copy expected
      usual = with_room.reply(request)
      reply = submit(request)
      if usual.starts_with("OK") and with_room == expected {
        expect reply == usual
      } else {
        expect reply == "ERR full" or (usual.starts_with("ERR") and reply == usual)
      }
    }

    expect submit(:rates) == expected.reply(:rates)
  })
}
