// A list of frames, with its cycles folded.
import ../cycles { fold }
import ../frames { Entry }
import ./rows { RunRow }

pub view Stack(entries: [Entry], first_depth: Int, nearest: Int?) {
  live runs = fold(entries)

  for run in @runs {
    <RunRow run={run} depth={first_depth + run.start} nearest={nearest}/>
  }
}
