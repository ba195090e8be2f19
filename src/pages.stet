// Splits an answer into pages, each of which fits in one datagram.
import crc

// This fits in one packet on any mobile network.
pub const max_datagram_size = 1200

// A page's first line repeats the request's id.
pub type Id = Text where it.size <= 16
const max_header_size = 80

pub type Page = Text where it.size <= max_datagram_size

// `number` counts from 1. Returns none if it's past the last page.
pub fn page_of(id: Id, lines: [Text], number: Int) -> Text? {
  require number >= 1
  claim if result is some(text) { text.size <= max_datagram_size }

  // Each page says how many there are, and has the checksum of them all.
  spec all = split(lines, max_datagram_size - max_header_size)
  claim if number > all.size {
    result is none
  } else {
    checksum = Int(crc.crc32(0, all.join(""))).hex(8)
    result == "PLATE {id} {number}/{all.size} {checksum}\n{all[number - 1]}"
  }

  bodies = split(lines, max_datagram_size - max_header_size)
  body = try bodies.get(number - 1)

  // Each page is worked out afresh, so the catalog or the date may change between two of them.
  checksum = Int(crc.crc32(0, bodies.join("")))
  "PLATE {id} {number}/{bodies.size} {checksum.hex(8)}\n{body}"
}

spec fn joined(texts: [Text]) -> [u8] { texts.flat_map(text => text.bytes) }

// Fills each page with as many whole lines as fit.
fn split(lines: [Text], page_size: Size) -> List<Text> {
  require every line in lines { line.size <= page_size }
  claim every page in result { page.size <= page_size }
  claim joined(result) == joined(lines)

  var pages = List<Text>(), page = ""
  for line in lines {
    if page.size + line.size > page_size { pages.push(replace(edit page, "")) }
    page.add(line)
  }

  pages.push(page)
  pages
}

expect split(["ab", "cd", "e", "fghi", "j"], 4) == ["abcd", "e", "fghi", "j"]
