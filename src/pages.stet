// Splits an answer that's too long for one datagram.

spec fn joined(texts: [Text]) -> [u8] { texts.flat_map(text => text.bytes) }

// Fills each page with as many whole lines as fit.
pub fn split(lines: [Text], page_size: Size) -> List<Text> {
  require every line in lines { line.size <= page_size }
  claim every page in result { page.size <= page_size }
  claim joined(result) == joined(lines)

  var pages = List<Text>(), page = ""
  for line in lines {
    if page.size + line.size > page_size { pages.push(replace(edit page, "")) }
    page.add(line)
  }

  pages.push(page)
  pages
}

expect split(["ab", "cd", "e", "fghi", "j"], 4) == ["abcd", "e", "fghi", "j"]
