import random
import ./parsing { parse_plan, parse_readings }
import ./sample_plates { SamplePlate }

fn design(written: Str) -> Design { Design.of(parse_plan(written)) }

test "a sample is evidence only if it's repeated or in a series" {
  expect design("a,b,a,s 1:1,s 1:2,t 1:5,blank,-").roles
    == [:repeat(0), :lone, :repeat(0), :step(3), :step(4), :lone, :blank, :empty]
}

test "a repeated dilution is a step only if its series has another" {
  expect design("s 1:1,s 1:2,s 1:1,t 1:5,t 1:5").roles
    == [:step(0), :step(1), :step(0), :repeat(3), :repeat(3)]
}

test "on any plan, a well is lone unless another shares its label or its series" (seed: u64) {
  var rng = random.new(seed)
  sample = SamplePlate.draw(edit rng)
  for well, role in Design.of(sample.plan()).roles {
    if role is not :lone | :step(_) | :repeat(_) { continue }
    label = sample.labels[well]
    relatives = sample.labels.count(other => other.cut(' ').0 == label.cut(' ').0)
    expect (role is :lone) == (relatives == 1)
    if role is :step(first) | :repeat(first) { expect sample.labels.find(label) == first }
  }
}

test "a design keeps nothing of the samples' names" {
  expect design("treated,treated,control,control,high,drug 1:1,drug 1:2")
    == design("z,z,y,y,x,w 1:1,w 1:2")
}

test "lone samples and wells without a number are left out" {
  measured = parse_readings("OVER 2 1 7")
  found = gather(design("s 1:1,s 1:2,s 1:4,a"), Layout.after(4, []), measured)
  expect found.witnesses.map(seen => seen.well) == [1, 2]
  expect found.copies.map(steps => witnesses_among(steps)) == [found.witnesses]
}
