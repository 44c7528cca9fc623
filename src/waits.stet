// Waits for hung disks on the removals' behalf. Each wait has a task, and keeps one call open until
// its disk answers. Asking again and again instead would leave a thread behind each time.
import cores
import tasks
import ./marks
import ./search { Findings, Search }

pub shared port Waits = WaitList {
  add_place,
  add_search,
  hung_places,
  is_searching,
  take_findings,
  next,
  end_place,
  end_search,
}

const added = tasks.Notify.new()

type Wait = place(Text) | search(id: Text, Search)

// `searches` has each run's findings, which are none until its disk has answered.
pub type WaitList {
  unstarted: List<Wait> = [],
  places: Set<Text> = Set(),
  searches: Map<Text, Findings?> = Map(),
}

pub fn WaitList.new() -> WaitList { WaitList {} }

fn WaitList.add_place(edit self, place: Str) {
  if @places.add(place) { @unstarted.push(:place(place)) }
  added.wake_all()
}

fn WaitList.add_search(edit self, id: Str, take search: Search) {
  @searches[id] = none
  @unstarted.push(:search(id, search))
  added.wake_all()
}

fn WaitList.hung_places(self) -> Set<Text> { @places }
fn WaitList.is_searching(self, id: Str) -> Bool { @searches.get(id) is some(none) }
fn WaitList.take_findings(edit self, id: Str) -> Findings? { try @searches.swap_remove(id) }
fn WaitList.next(edit self) -> Wait? { @unstarted.pop() }
fn WaitList.end_place(edit self, place: Str) { @places.swap_remove(place) }

fn WaitList.end_search(edit self, id: Str, take findings: Findings?) {
  if findings is none { @searches.swap_remove(id) } else { @searches[id] = findings }
}

// Runs until it's canceled.
pub fn serve() {
  tasks.workers(
    tasks.unlimited,
    next: () => added.wait_for_item(() => Waits.next()),
    work: wait => {
      match wait {
        :place(place) => {
          cores.without_blocking(() => marks.wait_for_answer(place)) catch _ { return }
          Waits.end_place(place)
        }
        :search(id, search) => {
          findings = some(cores.without_blocking(() => search.run(:unlimited))) catch e {
            Log.line("{id}: the search for what to keep will be tried again: {e}")
            none
          }

          Waits.end_search(id, findings)
        }
      }
    },
  )
}
