// Whether there's a GPU to draw with. Whatever was on one is gone once `gpus_lost` has changed.
import gpu

pub var has_gpu: Bool? = none
pub var gpus_lost = 0

// A browser may take its GPU away, as after a long sleep, and then have none for a while.
task find_gpu {
  loop {
    @has_gpu = await gpu.start()
    if @has_gpu == true {
      await gpu.lost()
      @has_gpu = none
      @gpus_lost += 1
    }

    await sleep(2s)
  }
}

// It goes over each canvas. It's a span, since a canvas may be in a button.
pub view NoGpu() {
  if @has_gpu == false { <span class="no-gpu">"This page needs WebGPU."</span> }
}
