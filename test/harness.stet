// Starts the built server and talks to it, for the scripts.
import exec
import net
import settings
import tasks

fn server_port() -> net.Port { settings.port("PORT") else panic("PORT isn't set") }

fn command(options: Str) -> exec.Command {
  program = Env.get("PROGRAM") else panic("PROGRAM isn't set")
  arguments = "--listen 127.0.0.1:{server_port()} {options}".words().map(word => Text(word))
  exec.any_program(program, arguments)
}

fn with_memory(limit: Setting) -> exec.Start {
  exec.Start {
    output: :pipe,
    error: :inherit,
    settings: [exec.EnvVar { name: "STET_MEMORY", value: limit }],
  }
}

pub fn check_refuses(options: Str, memory: Setting) {
  refused = exec.run(command(options), with_memory(memory), 10s).code() == 2
  check(refused, "it ran in too little memory")
}

// Each server has the least memory that it accepts, and starts on any data that's in its folder.
pub fn with_server<E>(options: Str, memory: Setting, scenario: fn(net.Port) fails E) {
  :started(server) =
    exec.start(command(options), with_memory(memory)) else panic("the server didn't start")
  if Exec.stream(server, :output)?.next() is none { panic("the server didn't start") }

  scenario(server_port())
  check(exec.stop(server, :term, 60s) is :exited(0), "the server didn't stop cleanly")
}

// Sends the lines on a new connection while it reads the replies.
pub fn talk(port: net.Port, lines: Str, reply_lines: Int? = none) -> List<Text> {
  exchange(net.connect("127.0.0.1", port), lines, reply_lines else lines.count("\n"))
}

pub fn exchange(socket: net.Conn, lines: Str, reply_lines: Int) -> List<Text> {
  (_, replies) = tasks.all(
    () => socket.add(lines.bytes),
    () => {
      var received = List<u8>(), missing = reply_lines
      while missing > 0 {
        part = socket.next() else panic("the server closed the connection")
        missing -= part.count(byte => byte == '\n')
        received.extend(part)
      }

      received.utf8_lossy()
    },
  )

  replies.lines().map(line => Text(line))
}

pub fn field(reply: Str, name: Str) -> Int {
  (_, rest) = reply.cut_text(" {name}=")
  (rest else panic("a field is missing")).cut(' ').0.to_int() else panic("a field isn't a number")
}

pub fn check(holds: Bool, problem: Literal) {
  if not holds { panic(problem) }
}
