// The command line. The tests of the running worker are in scenes/.
import server/scenarios { Peers, peer_address, run_command }
import ./scenes/services { Services }
import ./scenes/steps { with_shop }

with scenarios, Peers = Services()

test "a bad option or a missing address is refused" {
  scenarios.run(main, autostart: false, () => {
    missing = run_command("")
    expect missing.exit_code == 2 and missing.stderr == "feeder: SHOP_URL isn't set\n"
    zero = run_command("--batch-size 0")
    expect zero.exit_code == 2 and zero.stderr.contains("--batch-size")
  })
}

// Options are checked before the environment, so good ones get as far as the missing SHOP_URL.
test "each option is checked, and the complaint says what's wrong" {
  scenarios.run(main, autostart: false, () => {
    (args, complaint) = each(
      ("--verbose", "unknown"),
      ("products", "operands"),
      ("--quiet-time soon", "--quiet-time"),
      ("--max-burst 5", "--max-burst"),
      ("--cascade-size -1", "least"),
      ("--quiet-time 0s --cascade-size 0", "SHOP_URL"),
      ("--import-size -1", "least"),
      ("--import-size many", "integer"),
      ("--import-size 0", "SHOP_URL"),
      ("--import-size 500 --cascade-size 3", "SHOP_URL"),
      ("--batch-size 0", "least"),
      ("--fetches 0", "least"),
      ("--batch-size 1 --fetches 1 --max-burst 5s", "SHOP_URL"),
      ("--remember -1", "least"),
      ("--remember all", "integer"),
      ("--remember 0", "SHOP_URL"),
      ("--remember 500 --fill --next-index https://search.example/products-v2", "SHOP_URL"),
      ("--next-index products-v2", "--next-index"),
      ("--next-index=", "--next-index"),
      ("--next-index https://me@search.example/products-v2", "--next-index"),
      ("--next-index https://search.example/products/../v2", "--next-index"),
      ("--next-index", "value"),
      ("--next-index https://search.example/products-v2", "SHOP_URL"),
      ("--fill", "SHOP_URL"),
      ("--fill=yes", "value"),
      ("--fill --next-index", "value"),
      ("--fill --next-index https://search.example/products-v2", "SHOP_URL"),
    )
    result = run_command(args)
    expect result.exit_code == 2 and result.stdout == "" and result.stderr.contains(complaint)
  })
}

test "the help says which options take a number" {
  scenarios.run(main, autostart: false, () => {
    expect run_command("--help").stdout.contains(each("--import-size N", "--remember N"))
  })
}

test "the next index can't be the live one" {
  with_shop(() => {
    result = run_command("--next-index {peer_address("index")}")
    expect result.exit_code == 2 and result.stdout == "" and result.stderr.contains("--next-index")
  })
}
