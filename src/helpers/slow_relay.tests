// Stands between the server and the scene's mail relay, and holds up chosen emails on their way.
import net
import streams
import tasks
import server/scenarios
import ../main

// An email can be held before its recipient is accepted, or once the server has sent all of it.
pub type Stage = recipient | last_line

pub data Holdup { stage: Stage, time: Duration }

pub shared port SlowRelay = Holdups { hold_next, next_for }

pub data Holdups { waiting: List<(Text, Holdup)> = [] }

// Holds up this person's next email that isn't held up already.
pub fn Holdups.hold_next(edit self, name: Str, holdup: Holdup) {
  @waiting.push(("RCPT TO:<{name}@".lower_ascii(), holdup))
}

pub fn Holdups.next_for(edit self, line: Str) -> Holdup? {
  position = try @waiting.find_where(((start, _)) => line.lower_ascii().starts_with(start))
  @waiting.remove(position).1
}

const port: net.Port = 2525

// Like `play`, with the server's mail going through here.
pub fn play_with_slow_relay(scene: fn()) {
  _ = scenarios.mail_relay_address("smtp")
  scenarios.run(main.main, settings: main.settings_for("127.0.0.1:{port}"), beside: serve, scene)
}

fn serve() {
  listener = net.listen("127.0.0.1", port) catch e { panic("{e}") }
  tasks.workers(
    () => listener.next_client(),
    server => {
      relay = net.connect("127.0.0.1", scenarios.peer_port(1)) catch _ { return }

      // Either side may hang up at any time.
      tasks.cancel_when(
        () => pass_on(server, relay) catch _ {},
        () => pass_back(relay, server) catch _ {},
      )
    },
  )
}

fn pass_on(server: net.Conn, relay: net.Conn) {
  var lines = streams.LineReader.new(1000), holdup: Holdup? = none
  while server.next_line(edit lines) {
    line = lines.line().utf8_lossy()
    holdup = holdup else SlowRelay.next_for(line)
    if holdup is some(held)
        and (if held.stage is :recipient { line.starts_with("RCPT") } else { line == "." }) {
      _ = tasks.sleep(held.time)
    }

    relay.add(lines.line_with_ending())
  }
}

fn pass_back(relay: net.Conn, server: net.Conn) {
  while relay.next() is some(reply) { server.add(reply) }
}
