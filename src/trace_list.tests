// The list of traces.
import server/scenarios { wait }
import ./helpers { get, mixed_trace, rows_of, sample, saved, upload, with_server }

with scenarios

test "traces are listed newest first, each with its own name, size and time" {
  with_server(() => {
    _ = upload("mixed.txt", mixed_trace)
    wait(7m)
    longest_name = "é".repeat(255)
    _ = upload(longest_name, "0 1\n".repeat(1_001))
    expect rows_of("/")[1..]
      == ["{longest_name} 1,001 2027-03-01 09:07 UTC", "mixed.txt 8 2027-03-01 09:00 UTC"]
  })
}

test "older traces are on the next page" {
  with_server(() => {
    oldest = saved(sample)
    for _ in 0..50 { _ = saved(sample) }
    first_page = get("/").body
    expect not first_page.contains(oldest)
    cursor = first_page.split_text("/?cursor=").last()?.split('\'').first() else panic("no link")
    expect get("/?cursor={cursor}").body.contains(oldest)
  })
}
