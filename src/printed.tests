// Reads a printed order back, for the other tests.

// Each line has its place, its instruction and its label, as in "seat | Keep | JAN.A.SEAT".
pub data PrintedSheet { heading: Text, warning: Text?, lines: List<Text> }

pub fn PrintedSheet.is_build_of(self, tag: Str) -> Bool {
  @heading == "Build chair {tag}" or @heading == "Do not build chair {tag}"
}

pub fn sheets_on(page: Str) -> List<PrintedSheet> {
  page.split_text("<section><h1>").list()[1..].map(section => {
    PrintedSheet {
      heading: section.cut_text("</h1>").0,
      warning: section.cut_text("<p class='warning'>").1.map(rest => copy rest.cut_text("</p>").0),
      lines: section.split_text("<tr><td>☐</td><td>")
        .list()[1..]
        .map(row => row.split_text("</td><td>").list()[..3].join(" | ")),
    }
  })
}
