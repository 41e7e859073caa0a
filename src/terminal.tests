// Crowds of terminals, against the real controller with room for only a few connections.
import net
import tasks
import server/listener
import server/scenarios { checkpoint, close, wait, write_bytes }
import ./bench { connect_firmware, send }
import ./main
import ./talk

with scenarios

// With `ulimit -n 128` there's room for 48.
type ConnectionCount = Int where 16 <= it <= 48

fn with_room_for(connections: ConnectionCount, scene: fn()) {
  limits = listener.Options { ..talk.options, max_connections: connections }
  settings = bench.settings(1)
  scenarios.run(() => exit_code_of_run(limits), settings: settings.map(word => word[..]), scene)
}

fn exit_code_of_run(limits: listener.Options) -> u8 {
  main.run(limits) catch _ { return 1 }
  0
}

// The names of the terminals that are signed in, and how many connections have been opened.
type Crowd { signed_in: List<Text> = [], opened: Int = 0 }

fn Crowd.new_names(edit self, count: Int) -> List<Text> {
  @opened += count
  List.filled_by(count, index => "t{@opened - index}")
}

// Terminals sign in at the same time. Returns how many got in. The others leak their sockets.
fn Crowd.arrive(edit self, count: Int) -> Int {
  names = @new_names(count)
  replies = tasks.map(names, name => {
    write_bytes(name, "TECHNICIAN {bench.technician_token}\n", 1s)
  })

  before = @signed_in.size
  for index, reply in replies {
    if reply.bytes() == "OK\n" {
      @signed_in.push(names[index])
    } else {
      expect reply.bytes() == "BYE full\n" and reply.is_closed()
    }
  }

  @signed_in.size - before
}

fn Crowd.fill(edit self) {
  while @arrive(4) > 0 {}
}

fn expect_firmware_gets_in() {
  reply = connect_firmware("fw")
  expect reply.starts_with("OK\nORDER 1 ") and reply.ends_with(" discharge 2000")
  close("fw")
  wait(100ms)
}

type Count = Int where 1 <= it <= 16
type Action = arrive(Count) | leave | stay_silent(Count)
type Actions = List<Action> where it.size <= 6

fn expect_room_for_firmware(connections: ConnectionCount, actions: [Action]) {
  with_room_for(connections, () => {
    var crowd = Crowd {}
    crowd.fill()
    places = crowd.signed_in.size
    expect places >= connections / 2
    expect_firmware_gets_in()

    for action in actions {
      match action {
        :arrive(count) => {
          _ = tasks.all(() => { expect crowd.arrive(count) == 0 }, expect_firmware_gets_in)
        }
        :leave => {
          close(crowd.signed_in.remove(0))
          wait(100ms)
          crowd.fill()
        }
        :stay_silent(count) => for name in crowd.new_names(count) { _ = write_bytes(name, "", 1ms) }
      }

      expect crowd.signed_in.size == places
      expect_firmware_gets_in()
    }

    for name in crowd.signed_in { expect send(name, "LIST").starts_with("OK 1\n") }
  })
}

test "whatever terminals do, the firmware signs in, and no terminal loses its place" (
  connections: ConnectionCount,
  actions: Actions,
) {
  expect_room_for_firmware(connections, actions)
}

test "a terminal that's turned away is logged" {
  with_room_for(16, () => {
    var crowd = Crowd {}
    crowd.fill()
    since = checkpoint()
    expect crowd.arrive(1) == 0
    expect since.log_lines() == [`warn: refused reason=full by="ann"`]
  })
}

test "a terminal frees its place however its session ends" {
  with_room_for(16, () => {
    var crowd = Crowd {}
    crowd.fill()
    places = crowd.signed_in.size
    is_idle = each(false, true)
    if is_idle {
      wait(61m, jumps: 10)
    } else {
      for name in crowd.signed_in { expect send(name, "x".repeat(300)) == "ERR bad_line" }
    }

    crowd.signed_in.clear()
    crowd.fill()
    expect crowd.signed_in.size == places
  })
}

test "connections that stay silent give way to those that sign in" {
  expect_room_for_firmware(each(16, 17), [:stay_silent(each(1..=8)), :leave])
}

// Connects, and goes on sending requests for 2 s without reading the answer to its first line.
fn keep_sending(token: Str) {
  socket = net.connect("127.0.0.1", 8090)
  _ = Net.write(socket, "TECHNICIAN {token}\nLIST\n")
  for _ in 0..200 {
    _ = tasks.sleep(10ms)
    if Net.write(socket, "LIST\n") is not :sent { return }
  }
}

test "terminals that were turned away can't keep the firmware's room by sending" {
  token = each(bench.technician_token, "a-guess")
  with_room_for(48, () => {
    var crowd = Crowd {}
    crowd.fill()
    _ = tasks.all(
      () => tasks.each_index(64, index => {
        _ = tasks.sleep(10ms * index)
        keep_sending(token)
      }),
      () => {
        wait(1s)
        expect_firmware_gets_in()
      },
    )
  })
}

test "a crowd drops neither the link nor a terminal that's partway through a line" {
  with_room_for(16, () => {
    var crowd = Crowd {}
    crowd.fill()
    _ = connect_firmware("fw")
    for name in crowd.signed_in { _ = write_bytes(name, "LI", 1ms) }
    wait(2s)
    for name in crowd.new_names(32) { _ = write_bytes(name, "", 10ms) }

    expect send("fw", "PING") == "OK"
    for name in crowd.signed_in { expect send(name, "ST").starts_with("OK 1\n") }
  })
}
