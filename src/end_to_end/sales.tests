// Sales that start and end, by `apply` and by `run`, and what `status` says of them.
import server/scenarios { CommandResult, remove_file, run_command, start_command, wait, write_file }
import ../main {
  apply_at, before_sale, clothes, clothes_sale, go_to, in_sale, list_promotions, printed,
  product_file, schedule, sheet, with_shop,
}

test "overlapping sales come and go, and leave the file as it was" with scenarios {
  in_sale(clothes_sale, () => {
    expect apply_at("11T00:00") == CommandResult {}
    expect apply_at("12T09:00")
      == printed(["Changed:", "  TEE: 80.00 -> 70.00 (Flash until 2030-01-12 18:00)"])
    expect apply_at("12T18:00") == printed([
      "Changed:",
      "  TEE: 70.00 -> 80.00 (Flash ended 2030-01-12 18:00; Winter until 2030-01-21 00:00)",
    ])
    expect apply_at("21T00:00").exit_code == 0
    expect product_file() == clothes()
  })
}

test "a late start lists what should have come back, and leaves her price" with scenarios {
  in_sale(clothes_sale, () => {
    write_file("products.csv", clothes("75", "45.00"))
    expect apply_at("25T00:00") == printed([
      "Your new regular prices:",
      "  TEE: 75.00",
      "Changed late, after their sale had ended:",
      "  VEST: 45.00 -> 50.00 (Winter ended 2030-01-21 00:00; regular price)",
    ])
    expect product_file() == clothes("75")
  })
}

test "a price is late once its sale has been over for more than a minute" with scenarios {
  in_sale(clothes_sale, () => {
    go_to("21T00:00")
    (delay, heading) = each((59s, "Changed:"), (61s, "Changed late, after their sale had ended:"))
    wait(delay)
    expect run_command("apply").stdout.lines()[0] == heading
  })
}

test "a sale may run to the last day of the calendar" with scenarios {
  before_sale(clothes_sale, () => {
    ends = each("9999-12-31", "9999-12-31 23:59-05:00")
    write_file("promotions.csv", schedule.replace("2030-01-20", ends))
    expect apply_at("10T00:00").exit_code == 0
    expect apply_at("25T00:00") == CommandResult {}
    expect product_file() == clothes("80.00", "45.00")
  })
}

test "a sale ends on time though the schedule is broken or gone" with scenarios {
  in_sale(clothes_sale, () => {
    if each(true, false) {
      remove_file("promotions.csv")
    } else {
      write_file("promotions.csv", schedule.replace("30%", "30"))
    }

    expect apply_at("12T10:00").exit_code == 3
    expect product_file() == clothes("80.00", "45.00")
    expect apply_at("21T00:00").stderr.contains("promotions.csv: ")
    expect product_file() == clothes()
  })
}

test "run changes prices on time, follows her edits and stops at a signal" with scenarios {
  before_sale(clothes_sale, () => {
    go_to("09T23:59")
    wait(30s)
    daemon = start_command("run")
    wait(29s)
    expect product_file() == clothes()
    wait(2s)
    expect product_file() == clothes("80.00", "45.00")

    write_file("products.csv", clothes("80.00", "48"))
    write_file("promotions.csv", schedule.replace("20%", "25%"))
    wait(2s)
    expect product_file() == clothes("75.00", "48")
    expect run_command("rejoin VEST").exit_code == 0

    go_to("22T00:00")  // The machine was asleep.
    wait(3s)
    expect product_file() == clothes(vest: "48")
    daemon.signal(:term)
    expect daemon.wait_for_exit(1s) == 0
  })
}

test "run outlasts a missing product file, and mentions it once" with scenarios {
  in_sale(clothes_sale, () => {
    daemon = start_command("run")
    remove_file("products.csv")
    wait(2m)
    expect daemon.stderr().lines().size == 1
    go_to("22T00:00")
    write_file("products.csv", clothes("80.00", "45.00"))
    wait(2s)
    expect product_file() == clothes()
    daemon.signal(:int)
    expect daemon.wait_for_exit(1s) == 0
  })
}

test "run still ends a sale once nobody is reading its output" with scenarios {
  before_sale(clothes_sale, () => {
    daemon = start_command("run")
    daemon.close_output()
    go_to("10T00:00")
    wait(3s)
    expect product_file() == clothes("80.00", "45.00")
    go_to("21T00:00")
    wait(3s)
    expect product_file() == clothes()
    daemon.signal(:term)
    expect daemon.wait_for_exit(1s) == 0
  })
}

test "status shows what's due, and changes nothing" with scenarios {
  in_sale(clothes_sale, () => {
    write_file("products.csv", clothes("80.00", "48"))
    go_to("12T10:00")
    expect run_command("status") == printed([
      "PROMOTION  STATE    FROM              UNTIL             PRODUCTS",
      "Winter     running  2030-01-10 00:00  2030-01-21 00:00  2",
      "Flash      running  2030-01-12 09:00  2030-01-12 18:00  1",
      "",
      "SKU   PRICE  REGULAR  WHY         DUE",
      "TEE   80.00  100.00   Winter      70.00",
      "VEST  48.00  48.00    your price",
    ])
    expect product_file() == clothes("80.00", "48")
  })
}

test "status says that there are no promotions, or which are over and to come" with scenarios {
  with_shop(sheet(["A,t,M,100,,"]), () => {
    nothing_due = "Nothing is on sale, and no change is due."
    expect run_command("status") == printed(["There are no promotions.", "", nothing_due])
    list_promotions("Old,t,,25%,2020-01-01,2020-01-31\nNext,x,,25%,2998-01-01,2998-01-31\n")
    expect run_command("status") == printed([
      "PROMOTION  STATE    FROM              UNTIL             PRODUCTS",
      "Old        over     2020-01-01 00:00  2020-02-01 00:00  1",
      "Next       to come  2998-01-01 00:00  2998-02-01 00:00  0",
      "",
      nothing_due,
    ])
  })
}
