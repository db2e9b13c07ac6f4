// A list of frames, with its cycles folded and other people's code tucked away.
import ../cycles { fold }
import ../frames { Entry }
import ../team
import ../tucking { Stretch, Tucking, stretches }
import ./rows { RunRow, TuckRow }

pub view Stack(
  entries: [Entry],
  first_depth: Int,
  numbers: [i128],
  nearest: Int?,
  tucked: Tucking,
) {
  live runs = fold(entries, first_depth)
  live all = stretches(@runs, first_depth, team.prefixes, tucked)

  for stretch in @all {
    <StretchRows stretch={stretch} first_depth={first_depth} numbers={numbers} nearest={nearest}/>
  }
}

view StretchRows(stretch: Stretch, first_depth: Int, numbers: [i128], nearest: Int?) {
  var is_open = false

  if stretch.is_tucked() { <TuckRow stretch={stretch} is_open={edit @is_open}/> }
  if @is_open or not stretch.is_tucked() {
    for run in stretch.runs {
      <RunRow run={run} depth={first_depth + run.start} numbers={numbers} nearest={nearest}/>
    }
  }
}
