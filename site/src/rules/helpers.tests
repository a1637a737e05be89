import ./feed { Release }

// Returns a 40-minute episode on each of these days, each with a title of its own.
pub fn episodes_on(days: [Int]) -> List<Release> {
  days.map(day => Release { day, minutes: 40, title: "Day {day}" })
}

pub fn run(from: Int, count: Size, apart: Int = 7) -> List<Int> {
  List.filled_by(count, i => from + i * apart)
}
