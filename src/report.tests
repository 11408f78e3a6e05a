import ./catalog { read_catalog }
import ./orders { read_orders }
import ./sim/rig { Truth }

fn counted(count: Size) -> Bottle {
  var filled = Bottle(2)
  filled.record(:tablets(count), :bottle)
  filled
}

// The line and the summary of a run that has just this bottle.
fn report_alone(outcome: Outcome) -> (Text, Text) {
  var totals = Totals()
  totals.add(outcome)
  (Report([]).line(1, "a", outcome), summary(totals))
}

test "a wrong count and each doubt are named" {
  expect describe_doubts(counted(2)) == "none" and describe_doubts(counted(3)) == "1 over"
  var filled = counted(1)
  for doubt in Doubt.all { filled.raise(doubt) }
  filled.raise(:fragment)
  expect describe_doubts(filled)
    == "1 short, 2 suspected fragments, 1 unclear shadow, 1 gate conflict, 1 garbled shadow, "
      + "1 queue overflow, 1 failed calibration"
}

test "a line for each bottle, and the totals" {
  report = Report([])
  var totals = Totals(), text = report.heading()
  for (count, fragments) in [(2, 0), (2, 1), (3, 0)] {
    truth = Truth { tablets: count, fragments, held: 4 }
    outcome = Outcome { bottle: counted(count), truth, micros: 1_200_000 }
    totals.add(outcome)
    text += report.line(totals.bottles, "é", outcome)
    expect totals.is_all_good() == (totals.bottles == 1)
  }

  expect text + summary(totals) == """
    bottle  product   order   count  verdict  actual  broken    held   seconds  doubts
         1  é             2       2  pass          2       0       4       1.2  none
         2  é             2       2  pass          2       1       4       1.2  none (WRONGLY PASSED)
         3  é             2       3  REVIEW        3       0       4       1.2  1 over

    3 bottles in 3.6 s: 2 passed (1 wrongly), 1 for review

    """
}

test "an exact bottle with any one doubt is printed and totaled as for review" {
  var filled = counted(2)
  filled.raise(each(Doubt.all))
  (line, last_line) =
    report_alone(Outcome { bottle: filled, truth: Truth { tablets: 2 }, micros: 0 })
  expect line.words().list()[..6].join(" ") == "1 a 2 2 REVIEW 2"
  expect last_line == "\n1 bottle in 0.0 s: 0 passed (0 wrongly), 1 for review\n"
}

test "the columns line up for a long name and a large order" {
  name = "metformin 500"
  catalog = read_catalog("product,length_mm,width_mm,thickness_mm\n{name},7,7,3")
  report = Report(read_orders("product,tablets\n{name},10000000", catalog))
  line = report.line(1, name, Outcome { bottle: Bottle(10_000_000), truth: Truth {}, micros: 0 })
  expect line.find_bytes("REVIEW") == report.heading().find_bytes("verdict")
}

// How far a time can be from the tenth of a second that it's printed as, in microseconds.
type Offset = Int where -50_000 <= it < 50_000

test "a bottle's time and the total are printed to the nearest tenth, with a half going up" (
  whole: u32,
  drawn: Offset,
) {
  (tenth, offset) = (each(0..10), each(drawn, -50_000, 49_999))
  micros = Size.of(Int(whole) * 1_000_000 + tenth * 100_000 + offset) else return
  (line, last_line) =
    report_alone(Outcome { bottle: counted(2), truth: Truth { tablets: 2 }, micros })
  expect line.ends_with(" {whole}.{tenth}  none\n")
  expect last_line.contains(" in {whole}.{tenth} s: ")
}
