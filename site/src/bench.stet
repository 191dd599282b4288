// The last stage: the visitor saws the fossil open, and polishes the slice.
import shading { Vec2, cos, saturate, sin, smoothstep, vec2 }
import ./grave
import ./grid { Place }
import ./specimen { Specimen }

// The fossil is :lifting out of the ground, and after the cut its near half is :parting from it.
pub type Job = lifting | sawing | parting | polishing | finished

// How many steps of work each job takes. Polishing takes as long as it takes.
const lifting_steps: F32 = 80
const sawing_steps: F32 = 220
const parting_steps: F32 = 70

pub const pad_radius: F32 = 13

// Once the slice is this well polished, the corners that were missed are done for the visitor.
const polished_enough: F32 = 0.85

// `progress` through the job and each cell's `shine` go from 0.0 to 1.0. `hand` is where the
// visitor is pressing, or where the machine is while that's running.
pub type Bench {
  specimen: Specimen,
  body: List<Place>,
  pub readonly job: Job = :lifting,
  progress: F32 = 0.0,
  pub readonly shine: List<F32>,
  pub readonly hand: Vec2? = none,
  pub readonly is_machine_running: Bool = false,
  steps: Int = 0,
}

pub fn Bench.new(specimen: Specimen, take body: List<Place>) -> Bench {
  Bench { specimen, body, shine: List.filled(grid.count, 0.0) }
}

pub fn Bench.leave_to_machine(edit self) { @is_machine_running = true }

pub fn Bench.stop_machine(edit self) { @is_machine_running = false }

// The machine is running or stopped, and the work is just where it was.
pub spec fn has_switched(is_running: Bool, before: Bench, after: Bench) -> Bool {
  identical(after, Bench { ..before, is_machine_running: is_running })
}

// Nothing has been sawn or polished. The lifting, the parting and a slice's last corners need no
// hand.
pub spec fn has_rested(before: Bench, after: Bench) -> Bool {
  needs_hand =
    before.job == :sawing or (before.job == :polishing and before.progress < polished_enough)
  after.hand is none
    and if needs_hand {
      identical(after, Bench { ..before, hand: none, steps: after.steps })
    }
}

// How far it has got with a job, from 0.0 before that to 1.0 after it.
pub fn Bench.progress_of(self, job: Job) -> F32 {
  if @job == job { @progress } else if Int(@job) > Int(job) { 1 } else { 0 }
}

// How much of the sawing is done, and then how much of the polishing.
pub fn Bench.percent(self) -> Int {
  (@progress_of(if @job == :polishing { :polishing } else { :sawing }) * 100).to_int_clamped(0, 100)
}

pub fn Bench.step(edit self, pressed_at: Vec2?) {
  claim @is_machine_running == old @is_machine_running
  claim if not @is_machine_running and pressed_at is none { has_rested(old self, self) }

  @steps += 1
  @hand = if @is_machine_running and pressed_at is none { @machine_hand() } else { pressed_at }
  match @job {
    :lifting => @work(1 / lifting_steps, :sawing)
    :sawing => if @hand is not none { @work(1 / sawing_steps, :parting) }
    :parting => @work(1 / parting_steps, :polishing)
    :polishing => if @hand is not none or @progress >= polished_enough { @polish() }
    :finished => {}
  }
}

fn Bench.work(edit self, amount: F32, next: Job) {
  @progress += amount
  if @progress >= 1 { (@job, @progress) = (next, 0.0) }
}

// The two sweeps are out of step, so in time they cover the whole slice.
fn Bench.machine_hand(self) -> Vec2 {
  time = F32(@steps) / 60
  specimen.middle
    + vec2(sin(time * 0.9) * @specimen.reach_x, cos(time * 4.3) * @specimen.reach_y) * 0.75
}

fn Bench.polish(edit self) {
  everywhere: F32 = if @progress >= polished_enough { 0.02 } else { 0 }
  for at, edit shine in @shine {
    from_pad = @hand.map(hand => (grave.center(at) - hand).length()) else pad_radius
    shine = saturate(shine + everywhere + smoothstep(pad_radius, pad_radius * 0.5, from_pad) * 0.12)
  }

  var total: F32 = 0
  for at in @body { total += @shine[at] }
  @progress = total / F32(@body.size)
  if @body.all(at => @shine[at] == 1) { @job = :finished }
}
