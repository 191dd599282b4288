// How long the page has gone without being used.

const notice_time = 15s
const patience = 3m

// What can hold a press down.
pub type Presser = keyboard | pointer(id: Int)

// A page that has lost the focus may never hear that a press was let go. A :tick only says what
// time it is.
pub type Sign = use | hold(Presser) | release(Presser) | lose_focus | hide | show | tick

// A visitor is :leaving while the notice is due.
pub type Visitor = here | leaving | gone

// `hidden_for` is how much of the time since the last use the tab has been hidden.
pub type Lull {
  now: MonotonicTime,
  last_use: MonotonicTime,
  hidden_for: Duration = 0s,
  is_hidden: Bool = false,
  held: Set<Presser> = Set(),
}
  claim 0s <= @hidden_for <= @now - @last_use
  // A held press counts as use.
  claim if @held.size > 0 { @last_use == @now }

pub fn Lull.new(now: MonotonicTime) -> Lull { Lull { now, last_use: now } }

pub fn Lull.hear(edit self, sign: Sign, now: MonotonicTime) {
  require now >= @now

  spec is_use = sign is :use | :hold(_) | :release(_) or old @held.size > 0

  // Any use starts the wait again, and nothing else does.
  claim @now == now and @last_use == if is_use { now } else { old @last_use }

  // It only grows while the tab shows.
  claim @length()
    == if is_use {
      0s
    } else if old @is_hidden {
      old @length()
    } else {
      old @length() + (now - old @now)
    }

  claim @is_hidden == (sign == :hide or (old @is_hidden and sign != :show))
  claim every by: Presser {
    is_let_go = sign == :release(by) or sign == :lose_focus
    @held.has(by) == (sign == :hold(by) or (old @held.has(by) and not is_let_go))
  }

  if @is_hidden { @hidden_for += now - @now }
  @now = now
  if sign is :use | :hold(_) | :release(_) or @held.size > 0 {
    (@last_use, @hidden_for) = (now, 0s)
  }

  match sign {
    :hold(by) => _ = @held.add(by)
    :release(by) => _ = @held.swap_remove(by)
    :lose_focus => @held = Set()
    :hide => @is_hidden = true
    :show => @is_hidden = false
    :use | :tick => {}
  }
}

fn Lull.length(self) -> Duration { @now - @last_use - @hidden_for }

pub fn Lull.visitor(self) -> Visitor {
  claim (result == :gone) == (@length() >= 180s)
  claim (result == :leaving) == (165s <= @length() < 180s)

  // Nobody is taken to have gone while they hold a press, or within 3 minutes of their last use.
  claim if result == :gone { @held.size == 0 and @now - @last_use >= 3m }

  if @length() >= patience { return :gone }
  if @length() >= patience - notice_time { :leaving } else { :here }
}
