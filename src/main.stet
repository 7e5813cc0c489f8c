// feeder [OPTIONS]
//
// Keeps a shop's search index in step with its records, until it's stopped. SHOP_URL and INDEX_URL
// say where the two services are, and --next-index adds a second index.
//
// It needs no orderly shutdown. Whatever it hasn't acknowledged is delivered again at the next
// start.
import cli
import client
import error
import io
import settings
import ./builder { Builder }
import ./bursts
import ./index { Index }
import ./planner { Count, Policy }
import ./shop
import ./worker

// Keeps the search index at INDEX_URL in step with the shop at SHOP_URL.
data Options {
  quiet_time: Duration = 300ms,  // end a burst when no change has come for this long
  max_burst: Duration = 2s,      // end a burst when it has gone on for this long
  cascade_size: Size = 100,      // move a cascade to the background above this many records
  import_size: Size = 100,       // move a burst to the background above this many records
  batch_size: Count = 100,       // the most entries in one bulk call
  fetches: Count = 8,            // the most records that each batch fetches at once, unless overdue
  remember: Size = 10_000,       // the most brands and categories to remember for each index
  next_index: cli.Setting?,      // also write every change to the index at this address
  fill: Bool,                    // write every product's entry, to the next index if there is one
}

Options is cli.Cli { next_index as "--next-index URL" }

fn next_index(options: Options) -> Index? {
  given = try options.next_index
  url = settings.parse_url(given.setting())
    else fail cli.invalid("feeder", "--next-index has to be an http or https URL")
  if Env.get("INDEX_URL") is some(live) and live == given.text() {
    fail cli.invalid("feeder", "--next-index has to differ from INDEX_URL")
  }

  index.at(url, :next) catch e { fail cli.invalid("feeder", "--next-index is malformed: {e}") }
}

fn connect() -> Builder {
  shop_url = settings.url("SHOP_URL") else fail error.bad_request("SHOP_URL isn't set")
  index_url = settings.url("INDEX_URL") else fail error.bad_request("INDEX_URL isn't set")
  Builder { shop: shop.at(shop_url), index: index.at(index_url) }
}

fn main() -> u8 {
  options = cli.read<Options>("feeder") catch e { return cli.report(e) }
  second = next_index(options) catch e { return cli.report(e) }
  live = connect() catch e { return io.report(2, "feeder: {e}") }
  next = second.map(target => Builder { ..live, index: target })
  policy = Policy {
    timing: bursts.Timing { quiet_time: options.quiet_time, max_length: options.max_burst },
    batch_size: options.batch_size,
    cascade_size: options.cascade_size,
    import_size: options.import_size,
  }

  limits = worker.Limits { max_fetches: options.fetches, max_remembered: options.remember }

  // The worker logs its own failures, a line for each batch and not for each fetch.
  with Http = client.new_pool(quiet: true) {
    worker.run(live, next, policy, limits, should_fill: options.fill)
  }

  0
}
