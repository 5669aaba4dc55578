// A run's slow work on the disk. It's done in other tasks, since a block that was acknowledged late
// would seem to have met a queue.
import io
import queue { Queue }
import tasks
import ./listing { Name }
import ./mirror { Checked, Mirror, Part }
import ./wire { Offer }

// Each spends most of its time waiting for a sync, and the disk can do those together.
const installers = 16

pub data Comparison { name: Name, offer: Offer }
pub type Outcome = in_place(Checked) | wanted(Part) | mismatched(Part) | failed(Name, io.Error)

// A file is in at most one of these at a time.
pub shared port ToCompare = Queue<Comparison> { handle }
pub shared port ToInstall = Queue<Part> { handle }
pub shared port Outcomes = Queue<Outcome> { handle }

fn to_compare(take call: queue.Request<Comparison>) -> queue.Response<Comparison> {
  ToCompare.handle(call)
}

fn to_install(take call: queue.Request<Part>) -> queue.Response<Part> { ToInstall.handle(call) }

fn outcomes(take call: queue.Request<Outcome>) -> queue.Response<Outcome> { Outcomes.handle(call) }

pub fn compare(name: Name, offer: Offer) {
  expect_room(queue.try_put(to_compare, Comparison { name, offer }))
}

pub fn install(take part: Part) { expect_room(queue.try_put(to_install, part)) }

pub fn next_outcome() -> Outcome? {
  if queue.try_pop(outcomes) is :ok(outcome) { outcome } else { none }
}

// Whole parts are still put in place, but nothing more is compared.
pub fn wind_up() {
  _ = queue.drain(to_compare)
  queue.close(to_compare)
  queue.close(to_install)
}

// Works until it's wound up or canceled.
pub fn work(mirror: Mirror) {
  _ = tasks.all(
    () => while queue.pop(to_compare) is :ok(Comparison { name, offer }) {
      report(name, () => {
        if mirror.find_unchanged(name, offer) is some(checked) { return :in_place(checked) }
        :wanted(mirror.begin(name, offer))
      })
    },
    () => tasks.map_index(
      installers,
      _ => while queue.pop(to_install) is :ok(part) {
        report(part.name, () => {
          if mirror.install(part.name, part.offer) is some(checked) {
            :in_place(checked)
          } else {
            :mismatched(part)
          }
        })
      },
    ),
  )
}

// A chore that's interrupted has no outcome, and leaves its part for the next run.
fn report(name: Name, chore: fn() -> Outcome fails io.Error) {
  outcome = chore() catch e {
    if e.reason is :canceled { return } else { :failed(name, e) }
  }

  expect_room(queue.try_put(outcomes, outcome))
}

fn expect_room(was_put: Bool) {
  if not was_put { panic("each queue has room for every file") }
}
