// A program with two pools of the same type can hand one of them what came from the other.
import tasks
import upstream/workers
import ./helpers { Step, editor, night }

locked port Prints = workers.SharedPool<Step, Int, Step>
locked port Previews = workers.SharedPool<Step, Int, Step>

with Prints = workers.new(), Previews = workers.new()

fn print_everything() {
  tasks.limit_waits(1s, () => workers.work(Prints, (step, _, _) => step))
}

test "waiting at the wrong pool doesn't take someone else's picture" {
  catalog = Prints.submit([[:blue]], night)
  sofa = Previews.submit([[:red]], editor)
  print_everything()
  expect workers.wait(Prints, sofa) fails :request_left
  expect workers.wait(Prints, catalog)[0].value == :blue
}
