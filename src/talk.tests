import server/scenarios { checkpoint, write_bytes }

with scenarios

fn serve_one_client_at_a_time() -> u8 {
  setup = Setup { office_hash: "", time_zone: Zone.new_utc() }
  with Log = logging.JsonLogger.new() {
    _ = listener.serve(
      "127.0.0.1",
      scenarios.port,
      listener.Options { ..options, max_connections: 1 },
      _ => {},
      connection => handle_connection(edit connection, setup),
      send_goodbye,
    )
  }

  0
}

test "a client who is turned away from a full server is logged" {
  scenarios.run(serve_one_client_at_a_time, () => {
    since = checkpoint()
    expect write_bytes("ann", "HELP\n", 1s).bytes().ends_with("OK\n")
    expect write_bytes("bo", "2 222333\n", 10s).bytes() == "ERR The server is full. Try again.\n"
    expect since.was_logged(`"msg":"refused","reason":"full"`)
  })
}
