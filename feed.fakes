// A venue for your tests, whose files can arrive late, twice or malformed.
//
//     test "a bad morning" with feed {
//       Feed.publish(file, faults: [each(feed.Fault.all)])
//       …
//     }

import net { Host }
import sim { Sim }
import time { Date }
import ./symbols { ReferenceFile }

// What goes wrong with one fetch.
pub type Fault =
  | late        // The file isn't published yet.
  | slow        // The fetch times out, in simulated time.
  | down        // The venue can't be reached.
  | twice       // The file that was delivered last comes again. If there's none, it's just late.
  | truncated   // The last line is missing, so every row that's there looks fine.
  | lost_row    // A line is missing from the middle.
  | garbled     // The bytes aren't UTF-8.
  | error_page  // A web page comes in place of the file.

pub shared type FakeFeed {
  published: Map<Date, Publication> = Map(),
  last_delivered: List<u8>? = none,
}

data Publication { bytes: List<u8>, faults: List<Fault> }

pub fn FakeFeed.new() -> FakeFeed { FakeFeed {} }

// Publishes a file, in place of any other for its date. Each fetch of that date meets the next of
// the faults, and once they've run out, gets the file.
pub fn FakeFeed.publish(edit self, file: ReferenceFile, faults: [Fault] = []) {
  @published[file.date] = Publication { bytes: file.to_csv().into_bytes(), faults: copy faults }
}

// Publishes anything at all, such as a bad file that a real venue once sent.
pub fn FakeFeed.publish_bytes(edit self, date: Date, bytes: [u8]) {
  @published[date] = Publication { bytes: copy bytes, faults: [] }
}

pub FakeFeed is Feed {
  fn fetch(edit self, _venue: Host, date: Date) -> Feed.fetch {
    edit publication = @published.get(date) else return :not_published
    if publication.faults.is_empty() {
      @last_delivered = publication.bytes
      return :file(publication.bytes)
    }

    match publication.faults.remove(0) {
      :late => :not_published
      :slow => {
        Sim.delay(1h.ms())
        :file(publication.bytes)
      }
      :down => :unreachable
      :twice => if @last_delivered is some(bytes) { :file(bytes) } else { :not_published }
      :truncated => :file(without_line(publication.bytes, from_end: 1))
      :lost_row => :file(without_line(publication.bytes, from_end: 2))
      :garbled => :file(concat([[0xff, 0xfe], publication.bytes]))
      :error_page => :file(copy "<html><h1>502 Bad Gateway</h1></html>\n".bytes)
    }
  }
}

fn without_line(bytes: [u8], from_end: Size) -> List<u8> {
  var lines = bytes.trim_end().split('\n').list()
  _ = lines.remove(lines.size - from_end)
  concat([lines.join("\n"), "\n"])
}

with Feed = replaceable(FakeFeed.new())
