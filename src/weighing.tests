import ./corrections
import ./layout { Layout }
import ./parsing { parse_plan, parse_readings }
import ./slips

// Weighs a plate of one row against its rotation.
fn rotation(labels: Str, values: Str) -> Comparison {
  planned = parse_plan(labels)
  measured = parse_readings(values)
  design = evidence.Design.of(planned)
  turn = corrections.named(slips.catalog(planned), ["rotated"])
  turned = Layout.after(measured.size, [turn[0].moves])
  compare(
    evidence.gather(design, Layout.after(measured.size, []), measured),
    evidence.gather(design, turned, measured),
    Tolerance { fraction: 0.2 },
  )
}

const curve = "s 1:1,s 1:2,s 1:4,s 1:8,blank"

test "several mended checks make a strong case" {
  weighed = rotation(curve, "1 10 20 40 80")
  expect (weighed.mended.size, weighed.broken.size, weighed.support()) == (5, 0, :strong)
}

test "a slip that didn't happen breaks checks" {
  weighed = rotation(curve, "80 40 20 10 1")
  expect (weighed.mended.size, weighed.broken.size, weighed.support()) == (0, 5, :unsupported)
}

test "a contaminated blank makes only a weak case" {
  weighed = rotation("blank,a,blank,blank,a,b", "90 50 1 1 50 1")
  expect (weighed.mended.size, weighed.support()) == (2, :weak)
  expect weighed.sole_culprit() == 0
}

test "blanks that scatter around zero aren't mended by moving them onto samples" {
  expect rotation("blank,blank,blank,a,b,c", "0.001 -0.002 0.003 1.0 1.1 1.05").mended.is_empty()
}

test "wells that overflow count for a slip, and against one" {
  labels = "{each("blank,blank", "low control,low control", "-,-")},a,b"
  turned = rotation(labels, "OVER OVER 1 1")
  expect (turned.mended.size, turned.broken.size, turned.support()) == (2, 0, :strong)
  sound = rotation(labels, "1 1 OVER OVER")
  expect (sound.mended.size, sound.broken.size, sound.support()) == (0, 2, :unsupported)
  one_bad = rotation(labels, "OVER 1 1 1")
  expect (one_bad.support(), one_bad.sole_culprit()) == (:weak, 0)
}

test "an overflow isn't mended by handing it to another blank, or by leaving the blank unread" {
  expect rotation("blank,a,blank", "OVER 5 1").mended.is_empty()
  expect rotation("blank,blank,a,b", "OVER OVER NA NA").mended.is_empty()
}
