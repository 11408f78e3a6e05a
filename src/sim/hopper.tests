const perfect = Stock { length: 10, width: 8, thickness: 6, spread: 0, touching: 0, broken: 0 }

fn draw_runs(stock: Stock, speed: F64) -> List<Run> {
  var rng = random.new(1)
  List.filled_by(4000, _ => stock.draw_run(edit rng, speed))
}

test "a tablet's turn changes each beam's area, but not the two together" {
  runs = draw_runs(perfect, 1.0)
  expect runs.any(run => run.front_area < 48.0) and runs.any(run => run.front_area > 62.0)
  for run in runs {
    expect run.size == 1 and run.length == 10.0 and run.pieces[0].is_whole
    expect ((run.front_area.powi(2) + run.side_area.powi(2)).sqrt() - 25.0 * pi).abs() < 1e-9
  }
}

test "at half the speed, tablets touch a quarter as often" {
  sticky = Stock { ..perfect, touching: 40 }
  expect 1500 < draw_runs(sticky, 1.0).count(run => run.size > 1) < 1700
  expect 340 < draw_runs(sticky, 0.5).count(run => run.size > 1) < 460
}

test "fragments come at the stated rate, and are a fifth to four fifths of a tablet" {
  fragments =
    draw_runs(Stock { ..perfect, broken: 10 }, 1.0).filter(run => not run.pieces[0].is_whole)
  expect 340 < fragments.size < 460
  expect fragments.all(run => 2.0 <= run.length <= 8.0)
}

test "lengths vary by the whole spread, and no more" {
  lengths = draw_runs(Stock { ..perfect, spread: 10 }, 1.0).map(run => run.length)
  expect lengths.all(length => 9.0 <= length <= 11.0)
  expect lengths.any(length => length < 9.1) and lengths.any(length => length > 10.9)
}

test "up to four tablets touch, and each overlaps the last by up to a quarter" {
  runs = draw_runs(Stock { ..perfect, touching: 100 }, 1.0)
  expect runs.all(run => run.size == 4 and 32.5 <= run.length <= 40.0)
  expect runs.any(run => run.length < 33.5) and runs.any(run => run.length > 39.0)
}
