// Finds a GPU, and finds one again if the browser takes it away. That can happen after a long
// sleep, and the browser may then have none for a while.
import gpu

// This is none until the browser has answered, both at first and after each loss.
pub var has_gpu: Bool? = none
pub var losses = 0

task find_gpu {
  loop {
    @has_gpu = await gpu.start()
    if @has_gpu == true {
      await gpu.lost()
      @has_gpu = none
      @losses += 1
    }

    await sleep(2s)
  }
}
