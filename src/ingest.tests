import fake_net

// Returns a socket that has a reading waiting for each size, numbered from 0.
fn socket_with_readings(payload_sizes: [Size]) -> net.Socket {
  socket = net.listen_udp("127.0.0.1", 8090)
  :ok(sensor) = Udp.connect("127.0.0.1", 8090) else panic("couldn't open a socket")
  for number, size in payload_sizes {
    header = concat(["TLM1", u64(7).be_bytes(), u64(number).be_bytes()])
    _ = Udp.write(sensor, header + List.filled(size, u8(0)))
  }

  socket
}

test "a flood of the largest datagrams isn't all held at once" with fake_net {
  socket = socket_with_readings(List.filled(100, 65_487))
  burst = receive_burst(socket) else panic("nothing cancels it")
  expect burst.sum(arrival => arrival.message.reading.payload.size) < (2 << 20) + 65_487
}

test "the bursts have every reading once, in order and whole" with fake_net {
  // The 33rd of the largest ends a burst. A fake socket drops what comes after the 256th.
  sizes: List<Size> = List.filled(each(1, 33, 34, 256), each(0, 9000, 65_487))
  socket = socket_with_readings(sizes)
  var count = 0
  while count < sizes.size {
    burst = receive_burst(socket) else panic("nothing cancels it")
    for arrival in burst {
      expect arrival.message.reading.number == count
        and arrival.message.reading.payload.size == sizes[count]
      count += 1
    }
  }
}
