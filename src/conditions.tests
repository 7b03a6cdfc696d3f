// The conditions that a scene can put the server in, as time passes.
import server/scenarios { kill, main_host, power_loss, send_sigterm, set_disk_fault, start }
import ./scenes { idle_for, idle_until }

// With `only_the_reserve` left, the store still saves a few kinds of change, such as an admin's.
pub table Condition | is_running: Bool {
  working           | true
  killed            | false
  shut_down         | false
  no_power          | false
  full_disk         | true
  only_the_reserve  | true
  bad_disk          | true
}

// In these, what falls due is saved at once, saved late, and not saved.
pub const typical_conditions: List<Condition> = [:working, :killed, :full_disk]

pub fn Condition.begin(self) {
  match self {
    :working => {}
    :killed => kill()
    :shut_down => send_sigterm()
    :no_power => power_loss()
    :full_disk => set_disk_fault(:full)
    :only_the_reserve => set_free_space(0)
    :bad_disk => set_disk_fault(:error)
  }
}

pub fn Condition.end(self) {
  match self {
    :working => {}
    :killed | :shut_down | :no_power => start([])
    :only_the_reserve => set_free_space(1 << 30)
    :full_disk | :bad_disk => set_disk_fault(:ok)
  }
}

fn set_free_space(bytes: Int) {
  main_host().edit_disk(disk => { disk.free_bytes = bytes })
}

// The server is working again afterward.
pub fn Condition.last_for(self, time: Duration) {
  @begin()
  idle_for(time)
  @end()
}

// A server that was stopped is started, so that it can be asked. A disk's fault goes on.
pub fn Condition.hold_until(self, moment: Moment) {
  @begin()
  idle_until(moment)
  if not @is_running { @end() }
}
