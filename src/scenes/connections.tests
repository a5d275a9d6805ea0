// When a connection gets its replies, and when it's closed.
import server/scenarios { set_disk_fault, wait, write_bytes, write_bytes_until }
import ../main { with_server }
import ../refusal { Refusal }
import ./client { fox, send, wolf }

with scenarios

test "a line that isn't a command closes the connection, and the lines after it aren't run" {
  with_server(() => {
    reply = write_bytes("stranger", "HELLO\nBEGIN\n", 1s)
    expect reply.bytes() == "{Refusal.unknown_command.reply()}\n"
    expect reply.is_closed()
  })
}

test "a commit is confirmed once it's saved, however long the next request takes" {
  with_server(() => {
    set_disk_fault(:slow(2s))
    requests = "BEGIN\n{fox}\nCOMMIT\nBEGIN\n{wolf}\nCOMMIT\n"
    replies =
      write_bytes_until("writer", requests, 1m, arrived => { arrived.bytes().contains("version") })

    expect replies.bytes().utf8_lossy().lines()
      == ["OK", "OK", `OK {"version":1,"documents":1}`, "OK", "OK"]
  })
}

test "a line has a minute to arrive, even if parts of it keep coming" {
  with_server(() => {
    for name in ["in-time", "late"] { expect write_bytes(name, "OP", 1ms).bytes().is_empty() }
    wait(30s)
    expect not write_bytes("late", "E", 1ms).is_closed()
    wait(20s)
    expect send("in-time", "EN") == `OK {"version":0,"documents":0}`

    wait(19s)
    reply = write_bytes("late", "", 1ms)
    expect reply.is_closed() and reply.bytes().is_empty()
  })
}

test "a session lasts while it's used, and ends after half an hour of silence" {
  with_server(() => {
    _ = send("reader", "OPEN")
    for _ in 0..3 {
      wait(29m, jumps: 3)
      expect send("reader", "SEARCH fox") == `OK {"total":0}`
    }

    wait(31m, jumps: 3)
    expect write_bytes("reader", "", 1s).is_closed()
  })
}
