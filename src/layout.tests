import ./helpers { baplie, coprar }

fn complaint(from: Str, to: Str) -> Text {
  _ = baplie([(from, to)]) catch e { return e.message }
  "none"
}

fn with_delimiters(marks: Str) -> Layout {
  baplie([(`"groups"`, `"delimiters": ` + marks + `, "groups"`)])
}

test "the stowage plan's layout is read" {
  plan = baplie()
  expect plan.groups.map(group => group.name) == ["batch", "voyage"]
  expect plan.delimiters == Delimiters {}
  expect plan.container.units.get("TNE") is some(size) and size.times(1) == 100_000_000_000
}

test "a layout can have its own delimiters, if they're usable" {
  expect with_delimiters(`{"element": "*", "release": null, "terminator": "\n"}`).delimiters
    == Delimiters { element: '*', release: none, terminator: '\n' }
  expect with_delimiters(
    `{"component": ">", "element": "|", "decimal": ",", "release": "!", "terminator": "~"}`
  ).delimiters
    == Delimiters { component: '>', element: '|', decimal: ',', release: '!', terminator: '~' }
  expect with_delimiters(
    each(`{"element": ":"}`, `{"element": "é"}`, `{"release": ""}`)
  ) fails Invalid { .. }
}

test "a misspelled field is refused, since its rule would be lost" {
  expect complaint(`"once"`, `"onse"`).contains("onse")
}

test "a pattern has only the names that make sense where it is" {
  expect complaint(`"BGM"`, `"B G"`)
    == `"groups[1].header[0]": must be a pattern, such as NAD+CA+{line}`
  expect complaint(`"BGM"`, `"BGM+*"`).ends_with("can have only codes")
  expect complaint("FTX+AAC", each("FTX+*", `FTX+{line}`)).ends_with("can have only codes")
  expect complaint(`{containers}`, each("*", `{segments}`)).contains(`must have {children}`)
  expect complaint(`UNZ+{children}`, `UNZ+{line}`).contains("can have no names but")
  expect complaint(`{line}`, each("*", `{line}:{line}`)).contains(`must have {line}`)
  expect complaint(`WT++{unit}:{weight}`, "WT").contains(`must have {weight}`)
  expect complaint(`{position}`, "*").contains(`must have {position}`)
  expect complaint("EQD+CN++*", `EQD+{line}`).ends_with("can have only codes and *")
}

test "a reference is named once, in a pattern with its segment's codes" {
  pattern = each(`UNH+{reference}`, `UNT++{reference}`)
  for wrong in [
    pattern.replace(`{reference}`, "*"),
    pattern + `+{reference}`,
    pattern + `+{segments}`,
  ] {
    expect complaint(pattern, wrong).ends_with(`must have {reference} once, and no other name`)
  }

  for wrong in [pattern + "+BAPLIE", pattern.replace("UN", "XX")] {
    expect complaint(pattern, wrong).ends_with("the same codes as opens and closes")
  }

  expect complaint(pattern, pattern + "+*") == "none"
}

test "a reference needs all of its segments' codes, and is named nowhere else" {
  (from, to) = each((`"UNH"`, `"UNH++BAPLIE"`), (`UNT+{segments}+*`, `UNT+{segments}+*+END`))
  expect complaint(from, to).ends_with("the same codes as opens and closes")
  expect complaint(`, "closes": "UNT++{reference}"`, "").contains("closes")
  expect complaint(`UNT+{segments}+*`, `UNT+{segments}+{reference}`).contains("no names but")
}

test "a recipient is named once, in a pattern with its opener's codes" {
  pattern = `UNB+++{recipient}`
  for wrong in ["UNB+++*", pattern + `:{recipient}`, pattern + `+{reference}`, `UNB+++{label}`] {
    expect complaint(pattern, wrong).ends_with(`must have {recipient} once, and no other name`)
  }

  for wrong in [`UNB+UNOA++{recipient}`, `UNG+++{recipient}`] {
    expect complaint(pattern, wrong).ends_with("the same codes as opens")
  }

  expect complaint(pattern, `UNB+*++:{recipient}`) == "none"
}

test "a recipient can't be where its own header's reference is, in any group" {
  tag = each("UNB", "UNG")
  recipient = tag + `+++{recipient}`
  change = each(
    (recipient, tag + `+++++{recipient}`),
    (recipient, tag + `+*++++{recipient}:*`),
    (tag + `+++++{reference}`, tag + `+++{reference}`),
  )
  _ = coprar([(change.0, change.1)]) catch e {
    expect e.message.ends_with("has a recipient in the same place as its reference")
    return
  }

  panic("the layout was accepted")
}

test "a recipient can be beside its reference, or where only a trailer or another group has one" {
  place = each(`UNB+++++:{recipient}`, `UNB++{recipient}`, `UNB+{recipient}`)
  expect complaint(`UNB+++{recipient}`, place) == "none"
  expect complaint(`UNB+++++{reference}`, `UNB+++*++{reference}`) == "none"
}

test "a label is named once, and neither name is used anywhere else" {
  wrong = each("EQD+CN", `EQD+CN+{label}+{label}`, `EQD+CN+{label}+{line}`)
  expect complaint(`EQD+CN+{label}`, wrong).ends_with(`must have {label} once, and no other name`)

  pattern = each(`UNZ+{children}`, `CNT+16:{containers}`, `NAD+CA+{line}`, "EQD+CN++*")
  expect complaint(pattern, pattern + each(`+{label}`, `+{recipient}`)) != "none"
}

test "a trailer has a unit only once, and only with a weight" {
  (from, to) = each(
    (`{weight}:{unit}`, `{weight}:{unit}:{unit}`),
    (`{weight}:{unit}`, `{unit}`),
    (`{containers}`, `{containers}:{unit}`),
    (`UNT+{segments}`, `UNT+{segments}:{unit}`),
    (`UNT+{segments}`, `UNT+{weight}:{unit}:{unit}`),
  )
  expect complaint(from, to).ends_with(`can have {unit} only once, and only with {weight}`)
}

test "a trailer's unit needs exactly one unit of size 1, named by letters and digits" {
  units = each(
    `"KGM": 2`,
    `"KGM": 1.00000001`,
    `"KGM": 0.00000001`,
    `"KGM": 1, "KG": 1`,
    `"KGM": 1, "KG": 1.0`,
    `"KGM": 1, "K+G": 1`,
    `"K+G": 1`,
    `"É": 1`,
    `"": 1`,
  )
  changes: List<(Str, Str)> = [(`"KGM": 1`, units), (`{weight}:{unit}`, `{weight}`)]
  _ = baplie(changes)  // No trailer has a unit here, so any will do.

  trailer = each(`CNT+7:{weight}`, `UNZ+{children}+*`)
  with_unit = trailer + if trailer.contains("UNZ") { `+{weight}:{unit}` } else { `:{unit}` }
  expect baplie(changes + [(trailer, with_unit)]) fails Invalid {
    message: `a trailer has {unit}, so exactly one unit must have size 1, named by letters and digits`,
  }
}

test "a weight's code is no fault if it's the tag or isn't listed, or the unit is read" {
  way = each(`LBR+{weight}`, `MEA+STN+{weight}`, `MEA+lbr+{weight}`, `MEA+LBR+{unit}:{weight}`)
  expect complaint(`MEA+WT++{unit}:{weight}`, way) == "none"
}

test "a size is any number above 0 that has no exponent and needs at most 8 places" {
  size =
    each("0.00000001", "0.4535923700", "1000.0", "9223372036854775807.99999999", "9".repeat(60))
  expect complaint("1000", size) == "none"
}

test "a size is refused if it's 0 or less, has an exponent or a 9th place, or isn't a number" {
  for size in [
    "0", "0.0", "-0", "-1", "-0.5", "1e3", "1E0", "1.5e1", "0.000000001", "0.453592371",
  ] {
    expect complaint("1000", size).ends_with("with no exponent and at most 8 decimal places")
  }

  for size in [
    `"1000"`,
    `"0.5"`,
    "null",
    "true",
    "[1]",
    `{}`,
    ".5",
    "1.",
    "01",
    "+1",
    "0,5",
    "NaN",
  ] {
    expect complaint("1000", size) != "none"
  }
}

test "a layout that contradicts itself is refused" {
  expect complaint(`"RFF+VON"`, `"RFF"`).ends_with("that header would keep")
  expect complaint(`["CNT"]`, `["CNT", "FTX+AAI"]`).ends_with("that the last container would hold")
  expect complaint(`"LOC+147+*::*", `, "").contains("first entry in keeps")
  expect complaint(`["NAD+CA+{line}"]`, "[]").ends_with("can't be empty")
  expect complaint(`"MEA+VGM++{unit}:{weight}", "MEA+WT++{unit}:{weight}"`, "")
    == `a trailer has {weight}, but the container has no weight`
  expect parse(
    `{"groups": [], "container": {"opens": "A", "holds": [], "owner": ["A+{line}"]}}`
  ) fails Invalid { message: "there has to be at least one group" }
}

test "a total of weights needs the container's weight, in any trailer of any group" {
  closer = each(`"UNZ+{children}+*`, `"UNE+{children}+*`)
  total = each(`+{weight}"`, `", "totals": ["CNT+16:{children}", "CNT+7:{weight}"]`)
  expect coprar([("{closer}\"", closer + total)]) fails Invalid {
    message: `a trailer has {weight}, but the container has no weight`,
  }
}
