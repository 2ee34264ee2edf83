import ./findings
import ./fixtures

// Sums up each net on a board whose pins are named for their kinds.
fn summary(nets: Str, faults: Str) -> Text {
  chip = "part a 0x11 2\nio io1 io2 io3\nin in1 in2\nout out1 out2\nchip U a\npassive J\n"
  board = fixtures.board(chip + nets)
  results = fixtures.results(board, fixtures.unit(board, faults))
  diagnosis = findings.diagnose(board, results.evidence)
  var notes = diagnosis.bridges.map(group => group.map(net => board.net_name(net)).join("+"))
  for finding in diagnosis.findings {
    notes.push("{board.net_name(finding.net)} {finding.verdict.name}")
    for fault in finding.faults {
      notes.push(match fault {
        :open(pin) => "open {board.label(pin)}"
        :open_passive_holder => "open holder"
        :dead(may_be_power) => if may_be_power { "dead or power" } else { "dead" }
        :erratic(pin) => "erratic {board.label(pin)}"
      })
    }

    for gap in finding.gaps { notes.push("{gap.obstacle.name} {gap.labels.join(" ")}") }
  }

  notes.join(", ")
}

test "an open is pinned down only if the rest of its net still works" {
  expect summary("net A U.io1 U.io2", "") == "A passed"
  expect summary("net A U.io1 U.io2", "open U.io1") == "A failed, dead"
  expect summary("net A U.out1 U.in1", "open U.in1") == "A failed, dead or power"
  expect summary("net A U.io1 U.io2 U.in1", "open U.io1") == "A failed, open U.io1"
  expect summary("net A U.out1 U.out2 U.in1", "open U.out2") == "A failed, open U.out2"
  expect summary("ground U.io1 U.in1", "open U.in1") == "ground failed, open U.in1"
}

test "bridges are found to other nets, spare pins and rails" {
  expect summary("net A U.io1 U.io2\nnet B U.out1 U.in1", "bridge U.io1 U.in1")
    == "A+B, A failed, B failed"
  expect summary("net A U.io1 U.io2", "bridge U.io1 U.out2") == "A+U.out2, A failed"
  expect summary("net A U.io1 U.io2", "bridge U.io1 U.in2") == "A+U.in2, A failed"
  expect summary("net A U.out1 U.in1", "bridge U.in1 ground") == "ground+A, A failed, masked U.out1"
  expect summary("net A U.io1 U.in1", "bridge U.in1 power") == "power+A, A failed, masked U.in1"
  expect summary("net A U.out1 U.in1", "bridge U.in1 power") == "A failed, dead or power"
}

test "a bridge is found behind an open driver" {
  expect summary("net A U.out1 U.in1\nnet B U.io1 U.io2", "open U.out1\nbridge U.in1 U.io1")
    == "A+B, A failed, open U.out1, B failed"
}

test "an untestable connection doesn't pass, even on a flawless board" {
  expect summary("net A U.io1 U.io2 J.1", "") == "A untested, passive J.1"
  expect summary("net A J.1 J.2", "") == "A untested, passive J.1 J.2"
  expect summary("net A U.io1", "") == "A untested, alone U.io1"
  expect summary("net A U.in1 U.in2", "") == "A untested, no_driver U.in1 U.in2"
  expect summary("net A U.out1 U.out2", "") == "A untested, no_reader U.out1 U.out2"
  expect summary("power U.io1 U.in1", "") == "power untested, on_power U.io1 U.in1"
  expect summary("ground U.in1 U.out1", "") == "ground untested, output_on_ground U.out1"
}

test "a held net is judged by its readers alone" {
  expect summary("net A U.io1 U.out1\nhold low U.io1", "open U.io1")
    == "A untested, held_low U.io1 U.out1"
  expect summary("net A J.1\nhold low J.1", "open J.1") == "A untested, passive J.1"
  expect summary("net A U.io1 U.in1 U.out1\nhold high U.io1", "open U.io1\nbridge U.in1 ground")
    == "ground+A, A failed, open U.io1, held_high U.out1"
  expect summary("net A J.1 U.in1 U.in2\nhold low J.1", "open J.1 U.in2\nbridge J.1 U.io1")
    == "A+U.io1, A failed, open U.in2, open holder"
}
