// Kills, power cuts and disk errors, and her saves and other commands in the middle of a pass.
import sim
import tasks
import server/scenarios {
  CommandResult, check_concurrent, kill, power_loss, read_file, run_command, start_command,
  write_file,
}
import ../main {
  apply_at, before_sale, clothes, clothes_sale, go_to, in_sale, last_operation, printed,
  product_file,
}

const late_prices = """
    TEE: 80.00 -> 100.00 (Winter ended 2030-01-21 00:00; regular price)
    VEST: 45.00 -> 50.00 (Winter ended 2030-01-21 00:00; regular price)
  """

type Mishap = fault | fault_in_recovery | lost_output

// Runs `apply`, and kills it as soon as the product file has changed.
fn kill_after_exchange() {
  before = product_file()
  for operation in 1..=last_operation {
    _ = sim.pause_at_file_operation(operation, 1m, () => run_command("apply"), _ => kill())
    if product_file() != before { return }
  }

  panic("the product file never changed")
}

test "a sale starts completely or not at all" with scenarios {
  before_sale(clothes_sale, () => {
    go_to("10T12:00")
    _ = simulate(() => run_command("apply"))
    expect product_file() == clothes() or product_file() == clothes("80.00", "45.00")
    expect apply_at("11T00:00").exit_code == 0
    expect product_file() == clothes("80.00", "45.00")
    expect apply_at("25T00:00").exit_code == 0
    expect product_file() == clothes()
  })
}

test "after any fault and then an edit, her price stays and the others come back" with scenarios {
  in_sale(clothes_sale, () => {
    go_to(each("12T12:00", "22T00:00"))
    _ = simulate(() => run_command("apply"))
    write_file("products.csv", product_file().replace("45.00", "47").replace("S,50", "S,47"))
    expect apply_at("25T00:00").exit_code == 0
    expect product_file() == clothes(vest: "47")
  })
}

test "a fault while settling an interrupted save loses nothing either" with scenarios {
  before_sale(clothes_sale, () => {
    go_to("10T12:00")
    kill_after_exchange()
    _ = simulate(() => run_command("apply"))
    expect apply_at("25T00:00").exit_code == 0
    power_loss()
    expect product_file() == clothes()
  })
}

// The killed run never synced its exchange, so the next one mustn't take it for durable.
test "a power cut while settling a sale's end leaves no price on hold" with scenarios {
  in_sale(clothes_sale, () => {
    go_to("22T00:00")
    kill_after_exchange()
    _ = simulate(() => run_command("apply"))
    power_loss()
    expect apply_at("25T00:00").exit_code == 0
    expect product_file() == clothes()
  })
}

test "a restart says what an interrupted save had done" with scenarios {
  in_sale(clothes_sale, () => {
    go_to("22T00:00")
    kill_after_exchange()
    expect run_command("apply") == printed([
      "An interrupted save had changed:",
      "  TEE: 80.00 -> 100.00 (Winter ended 2030-01-21 00:00; regular price)",
      "  VEST: 45.00 -> 50.00 (Winter ended 2030-01-21 00:00; regular price)",
    ])
  })
}

test "a restart lists the late prices, if the run before was killed as it finished" with scenarios {
  in_sale(clothes_sale, () => {
    go_to("22T00:00")
    (killed, _) = sim.pause_at_file_operation(
      each(1..=last_operation),
      1m,
      () => run_command("apply"),
      _ => kill(),
    )
    expect (killed.stdout + run_command("apply").stdout).contains(late_prices)
    expect run_command("apply") == CommandResult {}
  })
}

test "whatever fails, late prices are listed, but not for ever" with scenarios {
  in_sale(clothes_sale, () => {
    go_to("22T00:00")
    told = match each(Mishap.all) {
      :fault => simulate(() => run_command("apply")).stdout
      :fault_in_recovery => {
        kill_after_exchange()
        simulate(() => run_command("status")).stdout
      }
      :lost_output => {
        command = start_command("apply")
        command.close_output()
        expect command.wait_for_exit(1m) == 1
        ""
      }
    }

    expect (told + run_command("apply").stdout).contains(late_prices)

    // If the note that they were listed was never synced, a power cut brings them back once.
    power_loss()
    expect run_command("apply").exit_code == 0
    expect run_command("apply") == CommandResult {}
  })
}

test "a price that she saves at any point while a sale is ending is kept" with scenarios {
  in_sale(clothes_sale, () => {
    go_to("21T00:00")
    operation = each(1..=last_operation)
    (outcome, saved) = sim.pause_at_file_operation(
      operation,
      1m,
      () => run_command("apply"),
      _ => {
        write_file("products.csv", product_file().replace("80.00", "75").replace("100", "75"))
      },
    )
    if operation == last_operation { expect saved is none }
    expect outcome.exit_code == 0
    expect run_command("apply").exit_code == 0
    expect product_file() == if saved is none { clothes() } else { clothes("75") }
  })
}

test "a price that she saves at any point while a sale is starting is kept" with scenarios {
  before_sale(clothes_sale, () => {
    go_to("10T00:00")
    operation = each(1..=last_operation)
    (outcome, saved) = sim.pause_at_file_operation(
      operation,
      1m,
      () => run_command("apply"),
      _ => write_file("products.csv", product_file().replace("80.00", "75").replace("100", "75")),
    )
    if operation == last_operation { expect saved is none }
    expect outcome.exit_code == 0
    expect apply_at("21T00:00").exit_code == 0
    expect product_file() == if saved is none { clothes() } else { clothes("75") }
  })
}

test "a save of hers that was displaced is put back, whatever fails meanwhile" with scenarios {
  in_sale(clothes_sale, () => {
    go_to("21T00:00")
    kill_after_exchange()
    write_file(".prices-back.draft", clothes("75", "45.00"))
    _ = simulate(() => run_command("apply"))
    expect apply_at("25T00:00").exit_code == 0
    expect product_file() == clothes("75")
  })
}

test "a second rescued version doesn't replace the first" with scenarios {
  in_sale(clothes_sale, () => {
    write_file("products.csv.rescued-1", "earlier")
    go_to("21T00:00")
    kill_after_exchange()
    write_file(".prices-back.draft", clothes("75", "45.00"))
    write_file("products.csv", clothes("100", "48"))
    expect run_command("apply").stderr.lines().size == 2
    expect read_file("products.csv.rescued-1") == "earlier"
    expect read_file("products.csv.rescued-2") == clothes("75", "45.00")
  })
}

test "two saves of hers around a crash are both kept, in the file or beside it" with scenarios {
  in_sale(clothes_sale, () => {
    go_to("21T00:00")
    kill_after_exchange()

    // This is how things stand if her first save came just before the exchange.
    (first, second) = (clothes("75", "45.00"), clothes("100", "48"))
    write_file(".prices-back.draft", first)
    write_file("products.csv", second)
    _ = simulate(() => run_command("apply"))
    expect apply_at("25T00:00").stderr
      .contains("products.csv.rescued-1 is a version that you saved")

    // A power cut may undo the exchange, which was never synced, and so trade their places.
    kept = (read_file("products.csv.rescued-1") else "", product_file())
    expect kept == (first, second) or kept == (second, first)
  })
}

test "prices come back if a power cut undid the exchange under an edit of hers" with scenarios {
  in_sale(clothes_sale, () => {
    go_to("21T00:00")
    kill_after_exchange()
    write_file(".prices-back.draft", clothes("95"))
    write_file("products.csv", clothes("80.00", "45.00"))
    expect run_command("apply").stdout.starts_with("An interrupted save was dropped.")
    expect product_file() == clothes()
    expect read_file("products.csv.rescued-1") == clothes("95")
  })
}

test "a fault while her edit is being rescued doesn't keep the prices from coming back"
    with scenarios {
  in_sale(clothes_sale, () => {
    go_to("21T00:00")
    kill_after_exchange()
    power_loss()
    expect product_file() == clothes("80.00", "45.00")
    write_file(".prices-back.draft", clothes("95"))
    _ = simulate(() => run_command("apply"))
    expect apply_at("25T00:00").stderr
      == "prices-back: products.csv.rescued-1 is a version that you saved just as prices changed; copy what you need from it, and delete it\n"
    expect product_file() == clothes()
    expect read_file("products.csv.rescued-1") == clothes("95")
  })
}

test "two commands at once act as if one ran after the other" with scenarios {
  before_sale(clothes_sale, () => {
    go_to("10T12:00")
    check_concurrent("apply", each("apply", "init", "status", "rejoin --all"))
  })
}

test "late prices are listed and then forgotten, with two commands at once" with scenarios {
  in_sale(clothes_sale, () => {
    go_to("22T00:00")
    (first, second) =
      simulate(only: [], () => tasks.all(() => run_command("apply"), () => run_command("status")))
    expect first.exit_code == 0 and second.exit_code == 0
    expect first.stdout.contains(late_prices)
    expect run_command("apply") == CommandResult {}
    expect product_file() == clothes()
  })
}
