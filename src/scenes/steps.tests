// The steps that scenes are made of. A scene is a test that runs the real main on a simulated disk,
// network and clock.
import server/scenarios {
  kill, power_loss, run_command, start, udp_connect_to, write_bytes, write_file,
}
import io
import json
import ../driver { report_in }
import ../election { Election }
import ../main
import ../sample

pub const serve: Str = "serve --listen 127.0.0.1:8090 --election election.json"
pub const serve_with_record: Str = "{serve} --record record"

// Runs the scene on a machine that has the sample election, and no server yet. A scene that calls
// `simulate` should begin with a server, or the simulator holds up its tasks for seconds on end.
pub fn with_machine(scene: fn()) { run_scene(none, scene) }

pub fn with_server(scene: fn()) { run_scene(serve, scene) }

pub fn with_record(scene: fn()) { run_scene(serve_with_record, scene) }

fn run_scene(command: Str?, scene: fn()) {
  scenarios.run(
    main.main,
    autostart: command is not none,
    settings: (command else "").words().list(),
    files: [("election.json", sample.alder_json())],
    () => {
      udp_connect_to("station", 8090)
      scene()
    },
  )
}

// Starts the server, in place of any that's running. `start([])` then repeats the same command.
pub fn launch(command: Str) { start(command.words().map(word => Text(word))) }

// Changes the election's file, and restarts the server on it.
pub fn restart_on(election: Election, command: Str = serve_with_record) {
  write_file("election.json", json.encode(election))
  launch(command)
}

pub type Crash = killed | power_cut

pub fn restart_after(crash: Crash) {
  match crash {
    :killed => kill()
    :power_cut => power_loss()
  }

  start([])
}

// Gives the election's file these contents, and expects the server to refuse to start.
pub fn expect_no_start(contents: Str, message: Str, command: Str = serve) {
  write_file("election.json", contents)
  outcome = run_command(command)
  expect outcome.exit_code == 2 and outcome.stdout == ""
  expect outcome.stderr == "ballots: {message}\n"
}

// Returns the name and the contents of each file.
pub fn files_in(folder: Path) -> List<(Text, Text)> {
  io.list_names(folder).sorted().map(name => (name, io.read_text("{folder}/{name}")))
}

// Pads the request to this size, and returns the reply, which is empty if none comes.
pub fn send(request: Str, size: Size = 1200, station: Str = "station") -> Text {
  datagram = request.pad_end(size)
  reply = write_bytes(station, datagram, 1s).bytes()
  expect reply.size <= datagram.size
  reply.utf8_lossy()
}

pub fn report(request: Str) -> Text { report_in(send(request)) }

// Returns a report on one line, with a slash between its own lines.
pub fn slashed(request: Str) -> Text { report(request).lines().join(" / ") }

// Here and below, a ballot is a portion and a language, such as "101-A en".
pub fn proof_of(ballot: Str) -> Text { report("BALLOT 1 0 {ballot}") }

pub fn status(ballot: Str) -> Text { slashed("STATUS 1 0 {ballot}") }

pub fn whats_left() -> Text { slashed("TODO 1 0") }

pub fn sign(id: Str, ballot: Str, signer: Str, proof: Str = sample.city_proof) {
  expect report("SIGN {id} 0 {ballot} {signer}\n{proof}").starts_with("matches\n")
}

pub fn unsign(id: Str, ballot: Str) { expect report("UNSIGN {id} 0 {ballot}") == "unsigned\n" }
