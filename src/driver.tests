// Drives a service as the server does, but with no socket, and with a list in place of the disk.
import ./election { Election }
import ./record { Entry, Record }
import ./service { Service }

// Only the longest reports take more than one page of this size.
const page_size = 4000

pub data Driver { service: Service, saved: List<Entry> = [] }

pub fn without_record(election: Election) -> Driver { Driver { service: Service(election) } }

// To restart, pass what an earlier driver has saved.
pub fn with_record(election: Election, saved: [Entry] = []) -> Driver {
  var service = Service(election), loaded = Record()
  for entry in saved { loaded.add(entry) }
  service.keep_record(loaded)
  Driver { service, saved }
}

// Saves whatever the datagram calls for, and returns whether there was anything.
pub fn Driver.save_for(edit self, datagram: [u8]) -> Bool {
  :save_first(unsaved) = @service.respond(datagram) else return false
  @saved.push(unsaved.entry)
  @service.add(unsaved.entry)
  true
}

pub fn Driver.reply_to(self, datagram: [u8]) -> List<u8>? {
  if @service.respond(datagram) is :reply(bytes) { bytes } else { none }
}

// Pads a request that needs no save, and returns its reply.
pub fn Driver.send(self, request: Str, size: Size = page_size) -> Text {
  (@reply_to(request.pad_end(size)) else panic("there's no reply")).utf8_lossy()
}

// Sends a request that may need a save first.
pub fn Driver.carry_out(edit self, request: Str) -> Text {
  _ = @save_for(request.pad_end(page_size))
  @send(request)
}

pub fn edition_in(page: Str) -> Text { page.words().get(2) else panic("there's no header") }

// Returns a report that fits on one page, without its header.
pub fn report_in(page: Str) -> Text {
  (header, rest) = page.cut('\n')
  report = rest else panic("there's no header")
  expect header.starts_with("REPORT ") and header.ends_with(" 0 {report.size}")
  report
}
