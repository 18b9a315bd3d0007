import ./grid
import ./layout { Layout }

// Plates are written with a / between rows.
fn after(name: Str, written: Str) -> Text {
  planned = plan.from_grid(grid.from_csv(written.replace("/", "\n")))
  slip = catalog(planned).filter(candidate => candidate.name == name)
  expect slip.size == 1
  moved = Layout.after(planned.labels.size, [slip[0].moves])
  rows = planned.shape.all_rows()
  rows.map(row => row.map(well => moved.label(planned, well).text()).join(",")).join("/")
}

expect after("rotated", "a,b,c/d,e,f") == "f,e,d/c,b,a"
expect after("rotated-right", "a,b,c/d,e,f/g,h,i") == "g,d,a/h,e,b/i,f,c"
expect after("rotated-left", "a,b,c/d,e,f/g,h,i") == "c,f,i/b,e,h/a,d,g"
expect after("mirrored-left-right", "a,b,c/d,e,f") == "c,b,a/f,e,d"
expect after("mirrored-top-bottom", "a,b,c/d,e,f") == "d,e,f/a,b,c"
expect after("reversed-row:B", "a,b,c/d,e,f") == "a,b,c/f,e,d"
expect after("reversed-column:3", "a,b,c/d,e,f") == "a,b,f/d,e,c"
expect after("swapped-rows:B-C", "a,b/c,d/e,f") == "a,b/e,f/c,d"
expect after("swapped-columns:1-2", "a,b,c/d,e,f") == "b,a,c/e,d,f"
expect after("skipped-column:2", "a,b,c,-/d,e,f,-") == "a,empty,b,c/d,empty,e,f"
expect after("skipped-row:A", "a,b/c,d/e,f") == "empty,empty/a,b/c,d"
expect after("rotated", "a") == "a"

test "a series can be backward as a whole, in one copy, or with its blank" {
  written = "s 1:1,s 1:2,blank/s 1:1,s 1:2,blank"
  expect after("backward-series:s", written) == "s 1:2,s 1:1,blank/s 1:2,s 1:1,blank"
  expect after("backward-run:B1", written) == "s 1:1,s 1:2,blank/s 1:2,s 1:1,blank"
  expect after("backward-with-blank:s", written) == "blank,s 1:2,s 1:1/blank,s 1:2,s 1:1"
}

test "what a skip pushes off the plate is lost, unless it was empty" {
  planned = plan.from_grid(grid.from_csv("a,b,c\nd,e,-"))
  skip = catalog(planned).filter(slip => slip.name == "skipped-column:1")
  expect Layout.after(6, [skip[0].moves]).lost(planned) == [2]
}
