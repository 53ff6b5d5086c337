import ./sheets

fn end_of(sheet: Str, rows: [Str]) -> End {
  lines = rows.map(row => "S1,{row}\n")
  sheets.parse(sheet, "sheath,tube,color,name,roll\n" + lines.join(""), ',').ends[0]
}

// Each row is a tube, a color, a name and a roll. The first is on line 2.
fn messages(first_rows: [Str], second_rows: [Str]) -> List<Text> {
  compare(end_of("A", first_rows), end_of("B", second_rows)).map(mismatch => "{mismatch}")
}

test "ends that agree have no mismatches, whatever the order of rows or the case of names" {
  expect messages(["blue,blue,Café,", "2,red,,"], ["orange,red,,", "1,blue,CAFÉ,"]).is_empty()
}

test "a mismatch has both sheets and lines" {
  expect compare(end_of("A", ["1,blue,X,", "2,red,Y,"]), end_of("B", ["2,red,Z,", "1,blue,X,"]))
    == [
      Mismatch {
        sheath: "S1",
        tube: 2,
        first: Place { sheet: "A", line: 3 },
        second: Place { sheet: "B", line: 2 },
        difference: :fibers(Listing { color: :red, name: "Y" }, Listing { color: :red, name: "Z" }),
      },
    ]
}

test "two fibers that were swapped are a mismatch at each position" {
  expect messages(["1,blue,X,", "1,red,Y,"], ["1,blue,Y,", "1,red,X,"]) == [
    `sheath S1, tube blue: "A":2 has X on blue, but "B":2 has Y on blue`,
    `sheath S1, tube blue: "A":3 has Y on red, but "B":3 has X on red`,
  ]
}

test "a fiber that only one end lists is a mismatch, even if it's a spare" {
  expect messages(["1,blue,X,", "13,red,Y,"], ["1,blue,X,", "1,aqua,,"]) == [
    `sheath S1, tube blue: "A":2 doesn't list aqua, but "B":3 has a spare on aqua`,
    `sheath S1, tube 13: "A":3 has Y on red, but "B":2 doesn't list red`,
  ]
}

test "a roll may be recorded at either end, or at both" {
  (forward, back) = each(("2", ""), ("", "-2"), ("2", "-2"), ("2", "10"))
  expect messages(["1,blue,X,{forward}", "1,aqua,Y,"], ["1,green,X,", "1,orange,Y,{back}"])
    .is_empty()
}

test "a roll that's recorded but wasn't made is a mismatch" {
  expect messages(["1,blue,X,1"], ["1,blue,X,"]) == [
    `sheath S1, tube blue: "A":2 has X on blue, but "B":2 doesn't list orange`,
    `sheath S1, tube blue: "A":2 doesn't list aqua, but "B":2 has X on blue`,
  ]
}

test "a roll doesn't excuse a shift in another tube, or into one" {
  expect messages(["1,blue,X,1", "2,blue,Y,"], ["1,orange,X,", "2,orange,Y,"]).size == 2
  expect messages(["1,aqua,X,1"], ["2,blue,X,"]).size == 2
}

test "rolls that contradict each other are one mismatch, and other tubes are still compared" {
  expect messages(["1,blue,X,2", "2,red,Y,"], ["2,red,Z,", "1,green,X,2"]) == [
    `sheath S1, tube blue: "A":2 records a roll of 2, but "B":3 records 2, which isn't its reverse`,
    `sheath S1, tube orange: "A":3 has Y on red, but "B":2 has Z on red`,
  ]
}

test "a roll of 0 says that there's no roll, and so contradicts one" {
  expect messages(["1,blue,X,2"], ["1,green,X,0"]) == [
    `sheath S1, tube blue: "A":2 records a roll of 2, but "B":2 records 0, which isn't its reverse`,
  ]
}
