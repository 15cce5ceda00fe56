import ./helpers { by_time }

fn text_of(packets: [Packet], settings: Settings, batch_size: Size, batches_kept: Int) -> List<u8> {
  batches = packets.chunks(batch_size).map(packets_in_it => Batch { packets: packets_in_it })
  var text = List<u8>()
  write(
    settings,
    packets.size,
    position => if position < batches_kept { batches[position] } else { fail error.not_found() },
    chunk => text.extend(chunk),
  )

  text
}

test "a CSV is the same however it's batched, and fails if a batch is gone" (
  first: Packet,
  others: List<Packet>,
  settings: Settings,
) {
  packets = by_time(others + [first])
  whole = text_of(packets, settings, batch_size: packets.size, batches_kept: 1)
  expect whole.count(byte => byte == '\n') == 1 + packets.size
  expect text_of(packets, settings, batch_size: 1, batches_kept: packets.size) == whole
  expect text_of(
    packets,
    settings,
    batch_size: 1,
    batches_kept: packets.size - 1,
  ) fails error.Error { status: 404, .. }
}
