// How the command reports a list's mistakes, and which of several it names.
import server/scenarios
import ../helpers { header }
import ../main { avgcost, line_named, refused, sample }
import ../written_rows { Item, Written, list_of }

test "a mistake in the list is reported with its line, and nothing is printed" with scenarios {
  expect avgcost("", sample + "oil,sale,0,,") == refused("quantity: must be at least 1, on line 13")
  expect avgcost("", sample + "oil,sale,1,9.99,")
    == refused("a sale needs a quantity, and no amount, on line 13")
  expect avgcost("", sample + "oil,freight,,1,D1")
    == refused("no earlier delivery of this item has that reference, on line 13")
  expect avgcost("", sample + "oil,sale")
    == refused("a row has a different number of cells than the header, on line 13")
}

test "a sale with an amount is refused" with scenarios {
  expect avgcost("", header + "rice,delivery,10,20.00,D1\nrice,sale,1,5.00,\n")
    == refused("a sale needs a quantity, and no amount, on line 3")
}

test "a stray quote doesn't hide a bad cell above it" with scenarios {
  expect avgcost("", header + "rice,delivery,x,20.00,\nri\"ce,sale,1,,\n")
    == refused("quantity: must be a whole number, on line 2")
}

test "one item's mistake doesn't hide another's above it" with scenarios {
  list = header + "rice,delivery,10,20.00,A\noil,freight,,1.00,B\nrice,freight,,1.00,C\n"
  for ending in ["", "rice,sale,x,,\n"] {
    expect avgcost("", list + ending)
      == refused("no earlier delivery of this item has that reference, on line 3")
  }
}

test "a byte that isn't UTF-8 doesn't hide a bad cell above it" with scenarios {
  expect avgcost("", concat([header, "rice,sale,x,,\ncaf", [0xe9], ",sale,1,,"]))
    == refused("quantity: must be a whole number, on line 2")
}

test "a quote that's left open is reported there, and not at the next quote" with scenarios {
  expect avgcost("", header + "\"rice,sale,1,,\noil,sale,1,,\n\"salt\",sale,1,,\n") == refused(
    "there's text after a cell's closing quote, on line 2"
      + " (a quote inside a quoted cell has to be doubled)"
  )
}

// Returns how the message for a row begins, or "" if the row is sound.
fn mistake_in(row: (Item, Written), above: [(Item, Written)]) -> Str {
  (item, written) = row
  deliveries = above.count(earlier => earlier == (item, :delivery))
  match written {
    :freight if deliveries == 0 => "no earlier delivery of this item"
    :freight | :sent_back if deliveries > 1 => "more than one delivery of this item"
    :sent_back if above.find((item, :delivery)) is some(at) and above[at..].has(row) =>
      "more units are sent back against that delivery"
    :huge if above.has(row) => "the figures are too large"
    else => written.mistake
  }
}

test "the earliest mistake is reported, until all are mended" (drawn: [(Item, Written); 10])
    with scenarios {
  var rows: List<(Item, Written)> = copy drawn[..], at = 0
  while at < rows.size {
    mistake = mistake_in(rows[at], rows[..at])
    if mistake.is_empty() {
      at += 1
      continue
    }

    ran = avgcost("", list_of(rows))
    expect ran.exit_code == 1 and ran.stdout == "" and ran.stderr.starts_with("avgcost: {mistake}")
    expect line_named(ran.stderr) == list_of(rows[..at]).count(byte => byte == '\n') + 1
    _ = rows.remove(at)
  }

  expect avgcost("", list_of(rows)).exit_code == 0
}

table Damage | byte: u8 {
  quote      | '"'
  comma      | ','
  line_break | '\n'
  cr         | '\r'
  letter     | 'x'
  zero       | '0'
  latin      | 0xe9
}

// Unlike the last test, this one knows nothing of what the mistakes are.
test "however a list is damaged, the lines above its refusal are accepted on their own" (
  damages: [(u16, Damage); 4],
) with scenarios {
  var list = copy sample.bytes
  for (position, damage) in damages { list.insert(Int(position) * 31 % list.size, damage.byte) }
  ran = avgcost("", list)
  if ran.exit_code == 0 { return }
  line = line_named(ran.stderr) else panic("no line is named by {ran.stderr}")
  above = list.split('\n').list().first_items(line - 1).flat_map(row => concat([row, "\n"]))
  if above.all(byte => byte is ',' | '"' | '\r' | '\n') { return }  // The header has the mistake.
  expect avgcost("", above).stderr == ""
}
