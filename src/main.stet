// A UDP server that tells checking stations what belongs on each ballot of an election.
import cli
import io
import json
import net
import queue
import scan
import serving
import tasks
import ./invent { PrecinctCount }
import ./record { Entry }
import ./service { Response, Service, Unsaved }
import ./storage { Storage }
import ./election { Election }

const max_udp_size = 65_535

// Requests take turns on one core, so more tasks would only hold more memory.
const max_requests_at_once = 64

// While this many SIGNs and UNSIGNs are waiting for the disk, another is dropped, and its station
// asks again.
const max_waiting_saves = 1024

// Only `try_to_answer` sends anything.
claim never uses Udp except [Udp.listen, Udp.receive, Udp.close, try_to_answer]

// Nothing counts as signed or taken back until it's saved, and nothing else is written to the
// record.
claim never uses Desk.add except [save_and_answer]
claim never uses files except [files.read, storage.open, save_and_answer]

// The service, as the tasks share it.
port Desk {
  respond(datagram: [u8]) readonly -> Response
    claim if result is :reply(reply) { reply.size <= datagram.size }

  add(entry: Entry)
}

shared type SharedService { service: Service }

SharedService is Desk {
  fn respond(self, datagram: [u8]) -> Response {
    claim result == @service.respond(datagram)

    @service.respond(datagram)
  }

  fn add(edit self, entry: Entry) { @service.add(entry) }
}

data Datagram { sender: net.Peer, bytes: List<u8> }

fn next_datagram(socket: net.Socket) -> tasks.Next<Datagram> {
  // Nothing that a sender can cause stops the server, such as an empty datagram or a closed port.
  claim (result is :done) == last Udp.receive returned :closed | :canceled | :malformed
  claim if result is :ok(datagram) {
    last Udp.receive returned :ok(_, from) and from == datagram.sender
  }

  var bytes = List<u8>()
  match Udp.receive(socket, edit bytes, max_udp_size) {
    :ok(_, sender) => :ok(Datagram { sender, bytes })
    :refused | :timed_out => :not_yet
    :closed | :canceled | :malformed => :done
  }
}

// Sends the datagram's reply, if it has one. If something has to be saved first, it sends nothing
// and returns that.
fn try_to_answer(socket: net.Socket, datagram: Datagram) -> Unsaved? {
  // A forged request gets its victim one datagram at most, which is no longer than the request.
  claim before Udp.reply(_, to, bytes) {
    to == datagram.sender and bytes.size <= datagram.bytes.size
  }

  claim Udp.reply.calls.size <= 1
  claim never uses Udp except [Udp.reply]

  // What's sent is the service's reply, and it's sent whenever there is one.
  claim before Udp.reply(_, _, bytes) {
    last Desk.respond(asked) returned :reply(reply) and asked == datagram.bytes and bytes == reply
  }

  claim last Desk.respond(asked) returned response
    and asked == datagram.bytes
    and (response is not :reply(_) or Udp.reply called)

  match take Desk.respond(datagram.bytes) {
    :ignore => none
    :save_first(unsaved) => unsaved
    :reply(bytes) => {
      // A reply that can't be sent is like one that's lost on the way, and the station asks again.
      _ = Udp.reply(socket, datagram.sender, bytes)
      none
    }
  }
}

fn save_and_answer(socket: net.Socket, edit files: Storage, datagram: Datagram) {
  claim before Desk.add(added) { last Storage.save(_, saved) returned _ and saved == added }
  claim before Storage.save(_, saved) {
    last Desk.respond(asked) returned :save_first(unsaved)
      and asked == datagram.bytes
      and saved == unsaved.entry
  }

  claim never uses files except [Storage.save]
  claim Udp.reply.calls.size <= 1

  // What to save is worked out afresh, since other requests may have changed the record while this
  // one was waiting. One of them may have been a copy of it, which leaves nothing to save.
  Unsaved { kind, entry } = try_to_answer(socket, datagram) else return
  files.save(entry) catch e { return Log.line("ballots: a {kind.noun} wasn't saved: {e}") }
  Desk.add(entry)

  // The request is in the record now, so this time it gets its reply.
  _ = try_to_answer(socket, datagram)
}

fn save_later(
  waiting: fn(take queue.Request<Datagram>) -> queue.Response<Datagram>,
  take datagram: Datagram,
) {
  _ = queue.try_put(waiting, datagram)
}

// Returns true if it was canceled, and false if the socket failed. One task saves the entries, in
// turn, so that no other request waits for the disk.
fn answer_requests(socket: net.Socket, edit files: Storage?) -> Bool {
  queue.Queue<Datagram>.new(max_waiting_saves).with_handle(
    waiting => tasks.cancel_when(
      () => while queue.pop(waiting) is :ok(datagram) {
        edit open = files else panic("without a record, nothing is unsaved")
        save_and_answer(socket, edit open, datagram)
      },
      () => tasks.workers<Datagram>(
        max_tasks: max_requests_at_once,
        limits: tasks.request_limits,
        () => next_datagram(socket),
        datagram => {
          claim Udp.reply.calls.size + save_later.calls.size <= 1

          if try_to_answer(socket, datagram) is not none { save_later(waiting, datagram) }
        },
      ),
    )
  )
  tasks.is_canceled()
}

fn serve(address: net.Address, file: Path, record_folder: cli.File?) -> u8 {
  source = io.read(file) catch e { return io.report(2, "ballots: {e}") }

  // `settings.json_file` would let an environment variable skip a misspelled field.
  election = json.decode_strict<Election>(source) catch e {
    at = e.offset else return io.report(2, "ballots: {file}: {e}")
    return io.report(2, "ballots: {file}:{scan.position(source.utf8_lossy(), at).line}: {e}")
  }

  var service = Service(election) catch e { return io.report(2, "ballots: {e}") }
  var files: Storage? = none
  if record_folder is some(folder) {
    (opened, saved) = storage.open(folder.path(), election.name) catch e {
      return io.report(2, "ballots: {e}")
    }

    files = opened
    service.keep_record(saved)
  }

  _serving = serving.begin()
  socket = net.listen_udp(address.host, address.port) catch e {
    return io.report(1, "ballots: {e}")
  }

  port = LocalPort.of_socket(socket) else panic("a UDP socket that's open has a port")
  Console.line("listening on {address.line_with_port(port)}")
  was_told_to_stop = with Desk = SharedService { service } {
    tasks.cancel_when(
      () => answer_requests(socket, edit files),
      () => { _ = Signal.wait_for_term() },
    )
  }

  if was_told_to_stop { 0 } else { io.report(1, "ballots: the socket failed") }
}

data Serve {
  listen: net.Address,  // where stations send their requests
  election: cli.File,   // the election, in JSON
  record: cli.File?,    // the folder where sign-offs are kept, which is created if need be
}

data Invent {
  seed: u64 = 1,                   // the same seed gives the same election
  precincts: PrecinctCount = 300,  // how many precincts it has
}

// Tells checking stations what belongs on each ballot of an election.
type Command =
  | serve(Serve)    // answer stations over UDP
  | invent(Invent)  // print a made-up election, in JSON

Command is cli.Cli

fn main() -> u8 {
  command = cli.read<Command>("ballots") catch e { return cli.report(e) }
  match command {
    :serve(options) => serve(options.listen, options.election.path(), options.record)
    :invent(options) => {
      Console.print(json.pretty(json.encode(invent.invent(options.seed, options.precincts))))
      0
    }
  }
}
