import ./helpers { baplie, split }

fn box_rules() -> layout.Container {
  baplie([(`MEA+WT++{unit}:{weight}`, `BOX+{weight}`)]).container
}

fn Writer.open(edit self, text: Str) { @open_group(helpers.segment(text)) }

fn Writer.box(edit self, text: Str) { @add_container(box_rules(), split(text)) }

// The trailer's values are its segments, children, containers and weight.
fn Writer.close(edit self) {
  closer = helpers.pattern(`END+{segments}+{children}+{containers}+{weight}`)
  @close_group(box_rules(), closer, helpers.segment("END+9+9+9+9'"))
}

fn Writer.total(edit self) {
  @add_total(box_rules(), helpers.pattern(`SUM+{weight}`), helpers.segment("SUM+9'"))
}

fn Writer.output(edit self) -> Text {
  @take_ready().flat_map(entry => entry.segment.bytes()).utf8_lossy()
}

test "headers wait for the first container beneath them" {
  var writer = Writer()
  writer.open("BATCH'")
  writer.open("VOYAGE'")
  writer.add_to_header(helpers.segment("SHIP'"))
  writer.box("")
  expect writer.output() == ""

  writer.box("BOX+5'CARGO'")
  expect writer.output() == "BATCH'VOYAGE'SHIP'BOX+5'CARGO'"
  writer.box("BOX+7'")
  writer.total()
  writer.close()
  writer.close()
  expect writer.output() == "BOX+7'SUM+12'END+7+2+2+12'END+9+1+2+12'"
}

test "a group with nothing in it leaves no trace, and isn't counted" {
  var writer = Writer()
  writer.open("BATCH'")
  for has_box in [false, true, false, true, false] {
    writer.open("VOYAGE'")
    if has_box { writer.box("BOX+3'") }
    writer.total()
    writer.close()
  }

  writer.close()
  writer.open("BATCH'")
  writer.close()
  expect writer.depth() == 0
  expect writer.output() == "BATCH'" + "VOYAGE'BOX+3'SUM+3'END+4+1+1+3'".repeat(2) + "END+10+2+2+6'"
}
